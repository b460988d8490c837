# Reviews

## 2027-01-08, at d5aa3d8
**No bug found.** Everything below was tried on the built server.

### What was tried
- **Figures.** 150 random airlines, with 67,500 events, agreed with a separate model written for this
  review: which events are accepted, net bookings, pace with and without `against`, demand, forecasts
  and both lists. They had ties, times a microsecond from a day's edge, retimed and called-off
  flights, offsets from -11:00 to +14:00, groups and holidays.
- **Odd input.** The years 0 and 9999, leap seconds, nanoseconds, unknown or repeated fields, bad
  escapes, and a cursor whose flight has since departed.
- **Callers.** Every route with no token, a wrong one and each role. Repeated batches, two changes
  racing for the same passengers, and five kills while eight callers wrote. Nothing was lost or doubled.
- **Storage.** A second server on the same data, a linked folder, and files that were cut short,
  removed or overwritten. Each either did no harm, stopped the start or got 500 `damaged`.
- **Size.** The largest batch, 2,000 full groups, 200 holidays, 12,000 called-off flights ahead of a
  page, and 10,050 flights with 23 million events.

### For the owner to decide
None of these breaks a rule in SPEC.md, README.md or NOTES.md, but each could hurt a user. The worst
is first. In the examples A, B and C fly one route a week apart, and C departs in 84 hours. Each went
on sale 30 days ahead and booked 40 on day 9, and A and B each booked 60 on day 0.

1. **`/forecasts` doesn't say when a forecast had nothing to go by.** It lists C at 100. A manager
   adds a holiday on just C's date, and it lists C at 40, with strength 1 and nothing to come. Only
   C's own forecast shows the `unfilled_days`. Any new route, or holiday that's entered without its
   earlier years, does this. Should the list show that count?
2. **A resent flight can move by any amount, even after it has flown.** B is resent with the same
   start of sales, and a departure 14 days earlier. That gets 200, though its bookings are now all
   more than 48 hours after departure, and would be refused if they were new. They all count on
   day 0, so C's forecast goes from 100 to 160, and C is `ahead` of a usual 20, not 40. Resending the
   right date mends it. Should such a resend be refused?
3. **`against` gives no figure for three kinds of flight,** though the ticket allows any: one that's
   called off, one that hasn't reached the day (B against C), and one that wasn't on sale by then.
   Each gets 200 and `unknown`, with no reason given. These are the open questions in NOTES.md.
4. **A mistyped query is ignored.** `/flights/C/pace?agianst=L` gets 200 with the usual average, and
   only `compared_with` shows it. `/pace?from=x` gives the first page. An unknown field in a body gets
   400. Should these?
5. **A full page of forecasts can pass 10 seconds if its flights are on 50 routes,** each with 200
   flights to compare, 52 fares and 250 passengers a flight. It took 3 s with no fare events, 6 to 7 s
   with 858 a flight, and 7 to 10 s with 2,210. With 858, five callers at once waited 8 to 14 s. That's
   a local build on four cores, and not a release. Is the limit meant for such a page too?

Two limits that the owner has already settled behave as written. A called-off flight goes on gaining
unseen demand. And 60 bookings dated exactly at departure, in a fare that was closed all of day 0,
aren't taken off that day's 60 unseen, so the estimate is 120.
