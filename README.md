# Flight Booking Curves

An HTTP service that totals an airline's booking events by days before departure, and estimates the
demand that went unseen while a fare was closed.
