# Notes

## Open questions
None.

## Rules that must always hold
1. Net bookings equal additions minus cancellations, which is how many passengers hold a seat.
2. A flight change moves each of its passengers exactly once, and moves nobody else.
3. An event that was acknowledged is never lost, and never counted twice.
4. No day's unseen demand is negative, so estimated demand is never below recorded bookings. It's
   shown apart from them.
5. Unseen demand is added only while a fare was closed, and only from flights on which it stayed open.
6. Flights are compared only at the same number of days before departure.
7. Only the feed changes flights and bookings, and only managers change groups and holidays.
8. A called-off flight has no effect on any other flight's comparisons.
9. Everything already stored still opens, and gives the same curves and recorded figures.
10. A forecast is never below recorded bookings. Its unseen and to-come parts are never negative, and
    are shown apart.
11. No moment of a flight's sales counts as both unseen and to come, and a departed flight has nothing
    to come.
12. A day on which a fare was closed adds nothing for that fare to either side of the flight's strength.
13. With `against`, a flight is never compared with a third one.
14. Unless `against` names it, a departed flight that never had a passenger affects no other flight's
    figures.
15. No resend turns an addition into one that's more than 48 hours after departure.

## Other rules
- If another refusal applies to an event as well as `after_departure`, the other is given. A late
  event that's already stored still counts, and is still a duplicate when it's sent again.
- A flight has to be sent before its events. It has 1 to 52 fares, and is on sale for at most 730 days.
- A flight that's sent again can't drop a fare, or start its sales after one of its bookings. All its
  figures are then counted from the new departure time.
- A passenger is known by their booking and their name or number in it.
- One passenger's events on one flight have to arrive in order of time. Others may come in any order.
  So a cancellation that comes before its booking is refused, with its whole batch.
- An event can't be dated more than five minutes ahead, nor a booking before its flight is on sale.
- A booking, cancellation or change that's dated ahead counts at once, so a report may list its day
  a few minutes early.
- A booking, cancellation or change that's dated after departure counts on day 0.
- A booking is recorded even if its fare was closed, since the feed says that it happened.
- A change of fare on one flight is sent as a cancellation and a booking.
- If a fare is opened and closed at the same instant, only the event that arrives later counts, also
  as its earliest event. Closing a fare that's already closed starts no new closure.
- A closure begins no earlier than the start of sales, so a booking at that instant is never inside it.
- A closure ends at departure. So a booking that's dated then or in the 48 hours after isn't taken
  off day 0's unseen demand, even if the fare never reopened.
- A fare event that's dated after departure is accepted, but has no effect on any report. That goes
  by the flight's latest departure time, so the event counts if the flight is put back to it or later.
- A closure that's still going on reaches only to now. So a booking that's dated ahead isn't taken off
  a forecast's unseen demand until its time has passed.
- A query's value that has no name, as in `?=1`, gets 400 with no `field`.
- An empty `against` isn't a well-formed id, so it gets 400, though an empty `group` is ignored.
- A flight that `against` names is listed in `compared_with` even if it has no figure for that day.
- If a pace request's flight or group is refused, and `against` is also unknown, empty or the flight
  itself, the error is the one for the flight or group.
- For pace and demand, a flight isn't compared with flights that have more days left than it has. For
  a forecast, it's compared only with flights that have departed, which they have from that instant.
- Of flights that depart equally near to it, the earlier is chosen, and then the first by id.
- A flight isn't used to fill a day unless it has that fare and was on sale for all of that day.
- A holiday flight that's in no group is compared across all weekdays.
- Asking for a group that the flight isn't in gets 409.
- There can be 2,000 groups of up to 50 routes, and 200 holidays. Each has up to 100 periods.
- History is kept for ever. Nothing removes a flight or an event.
