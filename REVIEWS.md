# Reviews
The owner has since settled the ten questions below. README.md says what the service does today.

## 2027-01-08, at d5aa3d8
**No bug found.** Everything below was tried on the built server.

### What was tried
- **Figures.** 150 random airlines, with 67,500 events, agreed with a separate model written for this
  review: which events are accepted, net bookings, pace with and without `against`, demand, forecasts
  and both lists. They had ties, times a microsecond from a day's edge, retimed and called-off
  flights, offsets from -11:00 to +14:00, groups and holidays.
- **Odd input.** The years 0 and 9999, leap seconds, nanoseconds, unknown or repeated fields, bad
  escapes, and a cursor whose flight has since departed.
- **Callers.** Every route with no token, a wrong one and each role. Repeated batches, two changes
  racing for the same passengers, and five kills while eight callers wrote. Nothing was lost or doubled.
- **Storage.** A second server on the same data, a linked folder, and files that were cut short,
  removed or overwritten. Each either did no harm, stopped the start or got 500 `damaged`.
- **Size.** The largest batch, 2,000 full groups, 200 holidays, 12,000 called-off flights ahead of a
  page, and 10,050 flights with 23 million events.

### For the owner to decide
None of these breaks a rule in SPEC.md, README.md or NOTES.md, but each could hurt a user. The worst
is first. In the examples A, B and C fly one route a week apart, and C departs in 84 hours. Each went
on sale 30 days ahead and booked 40 on day 9, and A and B each booked 60 on day 0.

1. **`/forecasts` doesn't say when a forecast had nothing to go by.** It lists C at 100. A manager
   adds a holiday on just C's date, and it lists C at 40, with strength 1 and nothing to come. Only
   C's own forecast shows the `unfilled_days`. Any new route, or holiday that's entered without its
   earlier years, does this. Should the list show that count?
2. **A resent flight can move by any amount, even after it has flown.** B is resent with the same
   start of sales, and a departure 14 days earlier. That gets 200, though its bookings are now all
   more than 48 hours after departure, and would be refused if they were new. They all count on
   day 0, so C's forecast goes from 100 to 160, and C is `ahead` of a usual 20, not 40. Resending the
   right date mends it. Should such a resend be refused?
3. **`against` gives no figure for three kinds of flight,** though the ticket allows any: one that's
   called off, one that hasn't reached the day (B against C), and one that wasn't on sale by then.
   Each gets 200 and `unknown`, with no reason given. These are the open questions in NOTES.md.
4. **A mistyped query is ignored.** `/flights/C/pace?agianst=L` gets 200 with the usual average, and
   only `compared_with` shows it. `/pace?from=x` gives the first page. An unknown field in a body gets
   400. Should these?
5. **A full page of forecasts can pass 10 seconds if its flights are on 50 routes,** each with 200
   flights to compare, 52 fares and 250 passengers a flight. It took 3 s with no fare events, 6 to 7 s
   with 858 a flight, and 7 to 10 s with 2,210. With 858, five callers at once waited 8 to 14 s. That's
   a local build on four cores, and not a release. Is the limit meant for such a page too?

Two limits that the owner has already settled behave as written. A called-off flight goes on gaining
unseen demand. And 60 bookings dated exactly at departure, in a fare that was closed all of day 0,
aren't taken off that day's 60 unseen, so the estimate is 120.

## 2027-01-08, at 8332f0a
**No bug found.** This review looked where the one above didn't, again on the built server.

### What was tried
- **Upgrades.** 150 flights and 77,000 events were saved by each of three earlier builds, one for each
  layout in saved/, and opened by this one, also after kills while it started. Curves were unchanged,
  every kind of report on a flight agreed with a fresh store's, and resent events were duplicates.
  The two builds that lack `called_off` refused to open data that used it.
- **No room to write,** by a limit on file size at three points. The batch got 507 and saved nothing,
  and reads went on. Once there was room, it was saved just once.
- **Change during a read.** In 4,600 pace reports, read while 500 passengers moved to and fro between
  two flights, nobody was on both or neither. A forecast held steady as its flight departed.
- **Callers and settings.** An `idempotency-key` that was repeated, reused or sent by another role,
  empty lists of tokens, a shared token written as JSON, and README.md's examples as they're written.
- **Size.** A timetable of 300,000 flights, a curve of 50,000 bookings, a passenger who booked and
  canceled 4,000 times, and pages of 230 flights with one departure time and the longest ids.
  Holidays' `airports` can slow a full page, but only with contrived lists: with 200 holidays, it took
  up to 6 s at 500 airports each and 22 s at 2,000, and got 504 at 9,000.

### For the owner to decide
None of these breaks a rule in SPEC.md, README.md or NOTES.md. The worst is first, and they're numbered
on from the five above. A, B and C are as above, so C starts `on_pace` with a forecast of 100.

6. **A flight that's sent without its bookings counts as one that sold nothing.** That happens if the
   timetable goes back further than the events do, or while history is being loaded. The eight weekly
   flights before A are sent, with no events. C is now `ahead` of a usual 8, and its forecast is 65.716
   with no `unfilled_days`. Calling those flights off mends it. Should a flown flight with no events be
   left out, or README.md warn of this?
7. **A passenger who's moved counts as demand again at each move.** On day 6, C's 40 are changed to X,
   on another route, and an hour later changed back. C's net is still 40, but its `recorded` is 80 and
   its forecast 140. X has a forecast of 40, with nobody on it. That follows from counting additions,
   but "What limits an estimate" doesn't name this case. Should a move take the demand with it?
8. **A delay past midnight changes the flights compared.** A Tuesday flight at 23:30 has booked 40, as
   Tuesdays do, while Wednesdays book 10. It's resent an hour later, and goes from `on_pace` to `ahead`
   of a usual 10. Should a flight keep its timetabled date, or the feed be told not to send delays?
9. **A new group takes over its flights if its name comes first, and capitals come before small
   letters.** C is `on_pace` in `atlantic`. A manager adds `Trial`, which also has another route's
   flight that booked 160. `/pace` now lists C for everyone as `behind` a usual 80, and doesn't say by
   which group. Should case be ignored, or the lists show the group?
10. **A flight that's retimed while an analyst is paging can be missed.** With 230 flights at one time,
    the first page of `/pace?limit=7` is read. The 101st is then moved an hour earlier, and is on no
    page. The first is moved an hour later, and is on two. Should README.md say so?

**More on question 5.** A release build passes 10 seconds too, if the flights are large. With 1,000
passengers booked on each, and up to 208 fare events, that page took 7 to 12 s for one caller, and the
default page of 20 took about 4 s. Eight callers at once waited 11 to 29 s, and two of twelve got 504.
The feed's writes still took under 0.1 s.
