# Notes

## Open questions
The spec leaves these open. Each says what the service does until the owner decides.

- **Should a flight that was called off still be compared with?** It is, since the feed can't say
  that one was. Once its passengers are moved, it lowers what's usual for the others, with no warning.
- **Is a fare open before the feed first mentions it?** Yes, from the start of sales, even if it's
  added to the flight later, or its first event is `fare_opened`. That flight then lowers others'
  estimates, as if nobody had wanted the fare. To avoid that, close it as of the start of sales.
- **Is every addition demand?** Yes, even a passenger who's moved in from another flight, or who
  changes fare on the same one. So a disrupted flight's passengers can become others' unseen demand.
- **Should a booking dated long after departure be refused?** It counts on day 0, however late. So
  if an id is used again a year later, its bookings go to the old flight, and into others' estimates.
- **Should bookings made while a fare was closed reduce its unseen demand?** They don't. It's added
  to them in full.
- **Should more flights be used to fill a day?** Only the nearest `max_flights` are tried, and
  `compared_with` lists them even if they turn out to be no use. Later flights aren't tried, even for
  days that they've passed, and a minute's closure rules a flight out for that day. So a day can be
  `unfilled`, or a pace `unknown`, though another flight could have answered.
- **Should a cancellation that arrives before its booking wait for it?** It's refused, with its
  whole batch, and the feed has to send them again in order.
- **Should a token that's in two roles' lists stop the service from starting?** It doesn't. The token
  gets just the first of analyst, manager and feed that lists it.
- **Should an estimate be scaled to how well the flight itself sold?** It isn't. A closed day gets
  the plain average of the flights that stayed open. Fares tend to close on the stronger flights,
  so this is more likely to be low than high.
- **Is demand counted before or after cancellations?** Before: it's additions plus unseen demand.
  So it's never below recorded bookings, whether those mean additions or net bookings.
- **Did someone who found a fare closed buy a dearer one?** The feed can't tell us. Each fare is
  estimated alone, so a flight's total may count such a person twice.
- **Is a day before departure a calendar day?** No, it's 24 hours counted back from the departure,
  so that a morning and an evening flight are compared with the same time left.
- **Is a "flight change" a change of passengers or of the timetable?** It moves passengers to
  another flight. The feed changes a timetable by sending the flight again.
- **How long is history kept?** For ever. Nothing removes a flight or an event.

## Rules that must always hold
1. Net bookings equal additions minus cancellations, which is how many passengers hold a seat.
2. A flight change moves each of its passengers exactly once, and moves nobody else.
3. An event that was acknowledged is never lost, and never counted twice.
4. Estimated demand is never below recorded bookings, and is shown apart from them.
5. Demand is added only while a fare was closed, and only from flights on which it stayed open.
6. Flights are compared only at the same number of days before departure.
7. Only the feed changes flights and bookings, and only managers change groups and holidays.

## Other rules
- A flight has to be sent before its events. It has 1 to 52 fares, and is on sale for at most 730 days.
- A flight that's sent again can't drop a fare, or start its sales after one of its bookings. All its
  figures are then counted from the new departure time.
- A passenger is known by their booking and their name or number in it.
- One passenger's events on one flight have to arrive in order of time. Others may come in any order.
- An event can't be dated more than five minutes ahead, nor a booking before its flight is on sale.
- A booking, cancellation or change that's dated ahead counts at once, so a report may list its day
  a few minutes early.
- A booking, cancellation or change that's dated after departure counts on day 0.
- A booking is recorded even if its fare was closed, since the feed says that it happened.
- A change of fare on one flight is sent as a cancellation and a booking.
- A fare is open from the start of sales until it's closed. If it's opened and closed at the same
  instant, the event that arrives later stands.
- A flight isn't compared with flights that have more days left than it has.
- Of flights that depart equally near to it, the earlier is chosen, and then the first by id.
- A flight isn't used to fill a day unless it has that fare and was on sale for all of that day.
- A holiday flight that's in no group is compared across all weekdays.
- Asking for a group that the flight isn't in gets 409.
- There can be 2,000 groups of up to 50 routes, and 200 holidays. Each has up to 100 periods.
