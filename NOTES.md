# Notes

## Open questions
The spec leaves these open. Each says what the service does until the owner decides.

- **Should an estimate be scaled to how well the flight itself sold?** It isn't. A closed day gets
  the plain average of the flights that stayed open. Fares tend to close on the stronger flights,
  so this is more likely to be low than high.
- **Is demand counted before or after cancellations?** Before: it's additions plus unseen demand.
  So it's never below recorded bookings, whether those mean additions or net bookings.
- **Did someone who found a fare closed buy a dearer one?** The feed can't tell us. Each fare is
  estimated alone, so a flight's total may count such a person twice.
- **Is a day before departure a calendar day?** No, it's 24 hours counted back from the departure,
  so that a morning and an evening flight are compared with the same time left.
- **Is a "flight change" a change of passengers or of the timetable?** It moves passengers to
  another flight. The feed changes a timetable by sending the flight again.
- **How long is history kept?** For ever. Nothing removes a flight or an event.

## Rules that must always hold
1. Net bookings equal additions minus cancellations, which is how many passengers hold a seat.
2. A flight change moves each of its passengers exactly once, and moves nobody else.
3. An event that was acknowledged is never lost, and never counted twice.
4. Estimated demand is never below recorded bookings, and is shown apart from them.
5. Demand is added only while a fare was closed, and only from flights on which it stayed open.
6. Flights are compared only at the same number of days before departure.
7. Only the feed changes flights and bookings, and only managers change groups and holidays.
