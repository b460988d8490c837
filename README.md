# Flight Booking Curves

This is an HTTP service that shows an airline how its flights are selling. It totals bookings by days
before departure, estimates the demand that went unseen while a fare was closed, and forecasts each
flight's final demand.

It has three kinds of user. The airline's reservation **feed** sends it flights and bookings.
**Analysts** read its reports. **Managers** read them too, and define the groups and holidays that
decide which flights are compared.

## The basics
- A **flight** is one departure on one date. It's sold in several **fares**, such as Y and Q.
- An **event** is a booking, a cancellation, a change of flight, or a fare's opening or closing.
- **Day n** is the 24 hours that end exactly n days before departure, so day 0 is the last.
- A **booking curve** shows each day's **additions**, who are the passengers that joined the flight,
  and its cancellations. **Net bookings** are additions minus cancellations.
- A flight's **peers** are the flights that it's compared with, usually those on its route and weekday.
- Its **pace** says whether it's ahead of or behind its peers, at the same number of days before
  departure.
- **Unseen demand** is what a fare would have sold while it was closed, going by the peers on which
  it stayed open. It's always shown apart from the bookings that were recorded.
- A **forecast** also has the demand that's still to come, and allows for how well the flight is selling.

## Try it
You need `stet`, `curl` and `openssl`. Paste these blocks into one shell, in the project's folder.
The first builds the service, starts it on an empty data folder, and waits until it's ready.

```sh
stet build
FEED=$(openssl rand -hex 16) ANALYST=$(openssl rand -hex 16) MANAGER=$(openssl rand -hex 16)
FEED_TOKENS=feed:$FEED ANALYST_TOKENS=ana:$ANALYST MANAGER_TOKENS=max:$MANAGER \
  DATA=$(mktemp -d) tmp/main > tmp/example.log 2>&1 &
curl -fs --retry 30 --retry-delay 1 --retry-connrefused -o /dev/null 127.0.0.1:8080/healthz ||
  cat tmp/example.log
```

As the feed, send two Fridays' flights, each on sale for under three days. Both sell three seats in Q
on day 2. The first then sells two more and has a cancellation, but the second closes Q.

```sh
feed() { curl -sS -w '\n' -H "Authorization: Bearer $FEED" "$@"; }
feed -X PUT 127.0.0.1:8080/flights/XX1-dec04 --json '{
  "origin": "LHR", "destination": "JFK", "fares": ["Y", "Q"],
  "on_sale_at": "2026-12-02T00:00:00Z", "departs_at": "2026-12-04T12:00:00+00:00"}'
feed -X PUT 127.0.0.1:8080/flights/XX1-dec11 --json '{
  "origin": "LHR", "destination": "JFK", "fares": ["Y", "Q"],
  "on_sale_at": "2026-12-09T00:00:00Z", "departs_at": "2026-12-11T12:00:00+00:00"}'
feed 127.0.0.1:8080/events --json '{"events": [
  {"type": "booking", "id": "e1", "at": "2026-12-02T09:00:00Z", "flight": "XX1-dec04",
   "fare": "Q", "booking": "K7P2QX", "passengers": ["1", "2", "3"]},
  {"type": "booking", "id": "e2", "at": "2026-12-03T09:00:00Z", "flight": "XX1-dec04",
   "fare": "Q", "booking": "M4R8TD", "passengers": ["1", "2"]},
  {"type": "cancellation", "id": "e3", "at": "2026-12-04T09:00:00Z", "flight": "XX1-dec04",
   "booking": "K7P2QX", "passengers": ["3"]},
  {"type": "booking", "id": "e4", "at": "2026-12-09T09:00:00Z", "flight": "XX1-dec11",
   "fare": "Q", "booking": "B9W3LC", "passengers": ["1", "2", "3"]},
  {"type": "fare_closed", "id": "e5", "at": "2026-12-09T12:00:00Z", "flight": "XX1-dec11",
   "fare": "Q"}]}'
```

As an analyst, ask for the first flight's booking curve. Its net bookings go from 3 to 5, and then to 4.
Line breaks have been added to the replies.

```sh
analyst() { curl -sS -w '\n' -H "Authorization: Bearer $ANALYST" "$@"; }
analyst 127.0.0.1:8080/flights/XX1-dec04/curve
```
```json
{"flight":"XX1-dec04","days":[
  {"days_before":2,"is_complete":true,
   "on_day":{"additions":3,"cancellations":0,"net":3,"moved_in":0,"moved_out":0},
   "to_date":{"additions":3,"cancellations":0,"net":3,"moved_in":0,"moved_out":0}},
  {"days_before":1,"is_complete":true,
   "on_day":{"additions":2,"cancellations":0,"net":2,"moved_in":0,"moved_out":0},
   "to_date":{"additions":5,"cancellations":0,"net":5,"moved_in":0,"moved_out":0}},
  {"days_before":0,"is_complete":true,
   "on_day":{"additions":0,"cancellations":1,"net":-1,"moved_in":0,"moved_out":0},
   "to_date":{"additions":5,"cancellations":1,"net":4,"moved_in":0,"moved_out":0}}]}
```

Then ask for the second flight's demand. It has 2 unseen, since its peer sold 2 on the days when Q
was closed.

```sh
analyst 127.0.0.1:8080/flights/XX1-dec11/demand
```
```json
{"flight":"XX1-dec11","total":{"recorded":3,"unseen":2.000,"estimated":5.000},"fares":[
  {"fare":"Y","total":{"recorded":0,"unseen":0.000,"estimated":0.000},"unfilled_days":0},
  {"fare":"Q","total":{"recorded":3,"unseen":2.000,"estimated":5.000},"unfilled_days":0}],
 "compared_with":{"group":null,"holidays":[],"flights":["XX1-dec04"]}}
```

Try `pace` or `forecast` in place of `demand`. When you've finished, stop the service with `kill $!`.

## What's proved, and what's only tested
`stet prove` checks the proofs, which hold for every input, and `stet test --scripts` runs the tests.
The proofs cover recording an event and working out a report's figures. That a report starts from the
right flights, fare events and settings is mostly only tested.

**These are proved:**
- **Events.** An event whose id is already recorded changes nothing, and a new one is accepted just
  under [the conditions below](#events). A booking adds each of its passengers once, a cancellation
  removes each once, and a flight change moves each once. A fare's event sets just that fare at that
  time. No event changes any other seat or fare, and nobody holds two seats on one flight at once
  under one booking.
- **History.** No route edits or removes an event, an addition or a cancellation. None can save a
  booking in a fare that its flight lacks, leave one from before the flight went on sale, or make a
  stored one more than 48 hours late. A well-formed [resend](#flights) is accepted just as described.
- **Curves.** A curve has just [the days described](#curves), in order. Each count is just the
  passengers who joined or left on that day, or by its end. The days sum to the totals, and the last
  total leaves nobody out. Net bookings are additions minus cancellations, and to date they're the
  seats that were held then.
- **Pace.** Given the peers and tolerances, the day, the figures and the status are [as described](#pace),
  though which way a half is rounded is only tested. With `against`, no flight but the named one is
  listed or counted, it's never the flight itself, and the pace is `unknown` just in the cases listed.
- **Demand.** An estimate is its recorded figure plus its unseen one, which is never negative. A
  fare's [closures](#closures), which days are filled and how much each gets are [as described](#demand).
- **Forecasts.** A forecast is its recorded figure plus its unseen and to-come ones, which are never
  negative. Its figures are [as described](#forecasts), with their rounding. A flight that has
  departed or is called off has nothing to come. No moment counts as both unseen and to come: together,
  a day's are at most `usual` × `strength` × the part of it that's on sale, plus 0.001 for rounding.
- **Totals.** In demand and in forecasts, a fare's days have no gap and sum to its totals, and its
  recorded total is all the additions that are stored for it. A forecast's fares sum to the flight's.
- **Peers.** Without `against`, there are at most `max_flights`. They never include the flight itself,
  a called-off one, one that has departed and never had a passenger, or one outside the group that's
  used. The search uses a list in memory of the flights that have had a passenger. No other flight
  gets onto that list, and no route leaves one off it or out of date.

The proofs trust the store's library, and end before a reply is written as JSON. They do cover reading
a flight's seats from the store, and finding the flight that `against` names.

**These are checked on every write.** Only the feed changes flights and bookings. Only managers change
groups and holidays, which stay within their quotas. No event, flight or fare is removed, and the proofs
rely on that check for fares.

**These are only tested:**
- Which group and tolerances are used, and which flights are in a group or a holiday.
- That the peers are the nearest flights with the same holidays, with none missed or chosen twice,
  and that one that's left out takes no place in `max_flights`.
- That each start puts every flight that has had a passenger back on the list in memory.
- That a forecast is compared only with departed flights. The search for those is proved to find no
  others, but not that the routes use it.
- Reading fare events from the store, and giving each fare its peers' sales and closures in that same
  fare, even where a page's flights share them.
- The pages of `/pace` and `/forecasts`, each line's `group` and sum of `unfilled_days`, and what each
  reply shows.
- Reading requests, which reports and query names are refused, and which reason a refused event or
  flight is given.
- That a batch is saved whole through crashes and races.
- Who may call each route, and that a token in two lists stops the start.
- Speed. Choosing peers doesn't read a route's whole history, even one that has no bookings, and
  [a script](test/largest.py) times a full page of forecasts with 200 peers, 52 fares and 730 days.

To test the reports, [one test](src/api/drawn.tests) draws flights, groups, holidays and dated events,
and compares each report with [a plain model](src/api/model.tests).

## Running the service
The service reads its settings from the environment.

| Setting | Meaning |
|-|-|
| `FEED_TOKENS`, `ANALYST_TOKENS`, `MANAGER_TOKENS` | Each role's `name:token` pairs, separated by commas |
| `HOST`, `PORT` | Where it listens, by default 127.0.0.1 and 8080 |
| `HOSTS` | The domain names that it's called by, if any |
| `DATA` | The folder for its data, by default `data` |

Use random tokens of at least 16 bytes, and don't repeat a name or a token across the lists. If a token
is in two lists, the service names those lists, and exits with status 2 before it opens its data.
A start takes about a second for every 75,000 flights that have had a passenger.

## Routes
| Role | Route | What it does |
|-|-|-|
| Feed | `PUT /flights/:id` | Adds or replaces one flight |
| Feed | `POST /events` | Records a batch of events |
| Analyst | `GET /flights/:id` | Shows the flight |
| Analyst | `GET /flights/:id/curve?fare=` | Shows its booking curve, in all fares or in one |
| Analyst | `GET /flights/:id/pace?group=&against=` | Shows its pace |
| Analyst | `GET /flights/:id/demand?group=` | Shows each fare's recorded, unseen and estimated demand |
| Analyst | `GET /flights/:id/demand/:fare?group=` | Shows that for one fare, day by day, with its closures |
| Analyst | `GET /flights/:id/forecast?group=` | Shows each fare's forecast |
| Analyst | `GET /flights/:id/forecast/:fare?group=` | Shows that for one fare, on every day from the first day of sale to day 0 |
| Analyst | `GET /pace?status=&group=&limit=&from=` | Lists the paces of the flights on sale |
| Analyst | `GET /forecasts?group=&limit=&from=` | Lists their total forecasts |
| Analyst | `GET /groups`, `GET /holidays` | Lists what managers have defined |
| Manager | `PUT` or `DELETE /groups/:id` and `/holidays/:id` | Defines or removes one |
| Anyone | `GET /healthz` | Says whether the service is ready |

Managers can also call the analysts' routes. An error is `{"error": code, "message": …}`, with a
`field` if one is at fault. Ids and names are 1 to 64 letters, digits, hyphens or underscores.

Every query parameter is optional. On a route that takes some, any other name gets 400, with that
name as `field`, even if it has no value. Case matters. That comes after 401 and 403, and before an
unknown flight, fare or group. The other routes ignore their query.

## What the feed sends
### Flights
A flight has the fields in the example, with 1 to 52 fares and at most 730 days on sale. Write
`departs_at` in the origin's local time, with its offset.

A flight can be sent again, but it has to keep every fare, and start its sales no later than its first
addition. If it now departs earlier, no addition may be left more than 48 hours after departure, even
one that's since been canceled. That gets 409 `after_departure`, and changes nothing, though any other
refusal comes first. A resend that keeps or delays the departure isn't refused for this, even if such
additions are already stored.

A wrong departure that these rules allow can't be told from a real retiming. **Send timetabled
departures, and not delays,** which can change a flight's weekday, and so its peers.

To call a flight off, send it with `"called_off": true`. That's false when it's left out, even on a
resend. Calling it off cancels nobody. Its events are still accepted, and its own reports still answer.

### Events
Each event has a `type`, an `id` of its own and the time it happened, `at`.

| `type` | Other fields |
|-|-|
| `booking` | `booking`, `passengers`, `flight`, `fare` |
| `cancellation` | `booking`, `passengers`, `flight` |
| `flight_change` | `booking`, `passengers`, `from`, `to`, and the `fare` on the new flight |
| `fare_opened`, `fare_closed` | `flight`, `fare` |

A new event is accepted just when all of these hold:
- Its flights and fare have been sent, and it isn't dated over five minutes ahead.
- Anyone it removes has a seat on that flight, and anyone it adds has none.
- It isn't older than those passengers' last events on those flights. Apart from that, events may
  arrive in any order.
- It adds nobody before a flight's sales start, or over 48 hours after it departs.
- If it's a flight change, its two flights are different. So send a change of fare on one flight as a
  cancellation and a booking.

A batch has at most 1,000 events, 5,000 passengers and 1 MiB, and is safe to send again. If one of
its events is refused, none is saved, and a 409 says which and why ([the codes](src/refusal.stet)).

### Closures
A fare is closed from a `fare_closed` to the next `fare_opened`. Only the time from the start of sales
to now or departure counts, so a fare event that's dated after departure has no effect on any report.
Otherwise, if a fare's earliest event, by `at`, is `fare_opened`, the fare was closed until then. A
fare with no events is open throughout, even one that's added to the flight later. So:
- **Send `fare_opened` when you add a fare** to a flight that's already on sale.
- **Don't send a first `fare_opened` just to confirm that a fare is open,** unless it's dated at the
  start of sales.

## Which flights are compared
### Groups and holidays
A manager defines them like this:

```sh
manager() { curl -sS -w '\n' -H "Authorization: Bearer $MANAGER" "$@"; }
manager -X PUT 127.0.0.1:8080/groups/weekend --json '{
  "routes": [{"origin": "LHR", "destination": "JFK"}], "weekdays": ["fri", "sat"]}'
manager -X PUT 127.0.0.1:8080/holidays/thanksgiving --json '{
  "airports": ["JFK"], "periods": [{"first": "2026-11-25", "last": "2026-11-29"},
                                   {"first": "2027-11-24", "last": "2027-11-28"}]}'
```

| A group's optional fields | Default | Meaning |
|-|-|-|
| `weekdays`, `hours`, `periods` | all | The local weekdays, hours and dates on which its flights depart |
| `max_flights` | 52 | The most peers that a flight has, up to 200 |
| `min_flights` | 1 | The fewest peers that a figure may go by |
| `tolerance_percent`, `tolerance_bookings` | 10, 2 | How far a flight may be from its peers, and still be on pace |

Unless `?group=` names one, a flight uses the first group by name that has it, or else the flights on
its route and weekday. Capitals come before small letters, so `Trial` is before `atlantic`. A holiday
without `airports` applies everywhere.

### Peers
A flight's peers are the others in its group that depart nearest to it, during the same holidays as it
does, or like it during none. Flights with more days left than it has aren't tried, and a forecast uses
only those that have departed. A report lists its peers in `compared_with`, even if they were no use.
No others are tried, so a report can lack a figure that another flight could have given.

Two kinds of flight are left out, and take no place in `max_flights`:
- A called-off flight is nobody's peer.
- Nor is one that has departed and never had an addition, since it's likely to have been sent without
  its bookings. Its own reports still answer. One addition brings it back, even if that's later
  canceled, but fare events don't. An empty flight that hasn't departed counts like any other. So does
  one whose bookings are only partly loaded, which looks weak.

## The reports
### Curves
A curve has each day once, from the first day of sale to today, or to day 0 once the flight has
departed. It goes past today only for an event that's dated later. A flight change is a cancellation on
one flight and an addition on another, and `moved_out` and `moved_in` say how many of each were changes.

In every report, day 0 includes the bookings, cancellations and changes that are dated after departure.

### Pace
A flight's net bookings are judged at the end of its latest whole day, `days_before`. A peer counts if
its own day of that number is over, and it was on sale by the end of it. `usual_net` is those peers'
average net bookings then. It's rounded to the nearest thousandth with halves to even, unlike every
other figure, whose halves go up.

The `status` is `on_pace` within either tolerance, `ahead` above both and `behind` below both. It's
`unknown`, with no `usual_net`, if fewer than `min_flights` count, or none of the flight's own days is over.

To compare a flight with just one other, such as the same one last year, give that one's id as
`against`, as in `/flights/XX1-dec11/pace?against=XX1-dec04`.
- The named flight's route, date, holidays and groups don't matter, and it needn't have had a passenger.
- `status` goes by the tolerances that the flight would use anyway, or those of `group`, which only
  the flight itself has to be in. `min_flights` and `max_flights` don't apply.
- The reply is 200 and `unknown`, with `flights_compared` 0, if none of the flight's own days is over,
  or if the named flight is called off or doesn't count on that day. So of two flights on sale, ask for
  the later one's pace against the earlier. A called-off one isn't listed in `compared_with`.
- An unknown `against` gets 404. One that's malformed, empty or the flight itself gets 400.

### Demand
`estimated` demand is a fare's `recorded` additions plus its `unseen` demand. A fare's **sales** are
the additions that came by a `booking`, even if they later canceled, and not by a `flight_change`.

A day on which the fare was closed for any time is `pending` until it's over. It's then `filled` if at
least `min_flights` peers had the fare on sale and open for all of their own day of that number, and
otherwise `unfilled`. Even a minute's closure rules a peer out for that day.

Only a filled day has unseen demand. That's those peers' average sales on the day, times the part of it
for which the fare was closed, to the nearest thousandth. The flight's own sales in that fare, on that
day and strictly inside a closure, are then taken off. That stops at zero, and nothing carries over to
another day.

### Forecasts
Each total has `recorded` additions, `unseen` demand, demand `to_come`, and their sum, `forecast`.
Flights that have departed or aren't on sale yet have forecasts too.

- **`usual`,** for a fare and day, is the average sales of the peers that were on sale with the fare
  open all of that day. It's null if there are fewer than `min_flights`.
- **`strength`** is (the flight's sales + 20) / (usual sales + 20), over all its fares, so 1.5 means
  half as much again as usual. The 20 keeps a few early bookings from swinging it. A fare's day
  counts only if it's over, has a `usual`, and the flight was on sale with that fare open all of it.
- **A day's `unseen`** is `usual` × `strength` × the part of the day for which the fare has been
  closed so far, even today. Sales during a closure are taken off as in demand.
- **A day's `to_come`** is `usual` × `strength` × the part of the day that's after both now and the
  start of sales. It counts even if the fare is closed now. A called-off flight has none.
- **A day without `usual`** gets neither. It's one of the `unfilled_days` if it has closed time or
  time to come.

`usual`, `strength` and each of those products are rounded to the nearest thousandth, halves up, and
the rest is worked out from the rounded values. Totals are exact sums.

### The two lists
`/pace` and `/forecasts` list the flights that are on sale and not called off, by departure. A page has
`limit` of them, which is 20 unless you ask for up to 50. `/pace` then shows only those with `status`,
so a page may be empty. Pass its `next` as `from` until that's null. A flight that's retimed during
paging can be missed or repeated, and a made-up `from` gives the first page.

Each line has the `group` that its flight used, or null if it's in none. A line of `/forecasts` also has
the flight's `strength`, and its fares' `unfilled_days` summed, so a day that two fares lack counts twice.

A page of forecasts is promised in 10 seconds only if its flights are on one route. It takes longer if
they differ in their fares or their peers, and then more so the more events those peers have.

## Using the figures
### Forecast or demand?
Use the forecast to decide something about a flight that's still on sale, such as whether to close a
cheap fare, since demand has nothing to come and doesn't fill today. Also use it for the unseen demand
of a flight that sold much better or worse than its peers, even once it has flown. Demand isn't scaled
to that, and since fares tend to close on the stronger flights, it's more likely to be low than high.

Use demand when one large party has skewed a flight's strength, or to see each closure. Its peers needn't
have departed, so it may answer on a new route where a forecast can't. The two `unseen` figures are
estimates of the same thing, so don't add them.

### What limits both
- A figure with `unfilled_days` is likely to be low. That's so for a flight that went on sale earlier
  than its peers, or a fare that they all closed.
- Demand is counted before cancellations. A passenger counts again at each new booking or move onto a
  flight, even for a change of fare, or a return to a flight that they'd left.
- Each fare is estimated alone. Someone who found one closed and bought a dearer one may be counted
  twice in the flight's total.
- A called-off flight goes on gaining unseen demand while a fare is closed, since the feed doesn't say
  when it was called off.

### What else limits a forecast
- It's demand, and not passengers on board. It knows nothing of the seats that are left, and expects
  no more flight changes.
- One strength is applied to every fare and day. A flight that only sold earlier than usual, or to
  one large party, looks strong throughout. So does one whose buyers moved up from a closed fare.
- With few days to go by, strength stays near 1, so an early forecast is mostly the peers' average.
- `usual` comes from flights that stayed open, which tend to be the weaker ones, and may come from
  just one. Raise `min_flights` to ask for more.
- Demand is taken to be even through a day. Today's sales are recorded at once, but only move
  strength when the day is over.
- It's one figure, with no range around it.
