# Notes

## Open questions
None.

## Rules that must always hold
1. Net bookings equal additions minus cancellations, which is how many passengers hold a seat.
2. A flight change moves each of its passengers exactly once, and moves nobody else.
3. An event that was acknowledged is never lost, and never counted twice.
4. Unseen and to-come demand are never negative, and are shown apart from recorded bookings. So no
   estimate or forecast is below those.
5. Unseen demand is added only while a fare was closed, and only from flights on which it stayed open.
6. No moment of a flight's sales counts as both unseen and to come, and a departed flight has nothing
   to come.
7. A day on which a fare was closed adds nothing for that fare to either side of the flight's strength.
8. Flights are compared only at the same number of days before departure.
9. A called-off flight affects no other flight's figures. Nor does a departed flight that never had a
   passenger, unless `against` names it.
10. With `against`, a flight is never compared with a third one.
11. No resend turns an addition into one that's more than 48 hours after departure.
12. Only the feed changes flights and bookings, and only managers change groups and holidays.
13. Everything already stored still opens, and gives the same curves and recorded figures.

## Other rules
These are the ones that neither SPEC.md nor README.md gives.

**Events**
- A booking is recorded even if its fare was closed, since the feed says that it happened.
- If another refusal applies to an event as well as `after_departure`, the other is given. A late
  event that's already stored still counts, and is still a duplicate when it's sent again.
- A booking, cancellation or change that's dated ahead counts at once. But a closure that's still going
  on reaches only to now, so such a booking isn't taken off a forecast's unseen demand until its time.
- A passenger is known by their booking and their name or number in it.

**Flights**
- Once a flight is resent, all its figures are counted from the new departure time. So a fare event
  that was dated after departure counts if the flight is put back to it or later.
- A flight has departed from the very instant of its departure.

**Closures**
- If a fare is opened and closed at the same instant, only the event that arrives later counts, also
  as its earliest event. Closing a fare that's already closed starts no new closure.
- A booking at the very start of sales, or at or after departure, is inside no closure, even if the
  fare never reopened. So it isn't taken off unseen demand.

**Comparisons**
- Of flights that depart equally near to it, the earlier is chosen, and then the first by id.
- A holiday flight that's in no group is compared across all weekdays.
- A flight that `against` names is listed in `compared_with` even if it has no figure for that day.
- There can be 2,000 groups of up to 50 routes, and 200 holidays. Each has up to 100 periods.

**Queries**
- A query's value that has no name, as in `?=1`, gets 400 with no `field`.
- An empty `group` is ignored. Asking for a group that the flight isn't in gets 409.
- If a pace request's flight or group is refused, and `against` is also unknown, empty or the flight
  itself, the error is the one for the flight or group.
