# Flight Booking Curves

An HTTP service that totals an airline's booking events by days before departure, estimates the
demand that went unseen while a fare was closed, and forecasts each flight's final demand.

## Running it
Build it with `stet build`, and give it a list of `name:token` pairs, separated by commas, for each
role. Use random tokens of at least 16 bytes, and don't repeat a name or a token across the lists.
If a token is in two lists, the service exits with status 2 before it opens its data, and names them.

    export FEED=$(openssl rand -hex 16) ANALYST=$(openssl rand -hex 16) MANAGER=$(openssl rand -hex 16)
    FEED_TOKENS=feed:$FEED ANALYST_TOKENS=ana:$ANALYST MANAGER_TOKENS=max:$MANAGER tmp/main &

It listens on `HOST` and `PORT` (127.0.0.1:8080), and keeps its data in the folder `DATA` (data).
If it's called by a domain name, list that in `HOSTS`. Each start looks up which flights have had a
passenger, which takes about a second for every 75,000 that have.

Here the fare Q sells two seats on one Friday's flight, and closes early on the next:

    for day in 04 11; do
      curl -X PUT 127.0.0.1:8080/flights/XX1-dec$day -H "Authorization: Bearer $FEED" --json '{
        "origin": "LHR", "destination": "JFK", "fares": ["Y", "Q"],
        "on_sale_at": "2026-11-01T00:00:00Z", "departs_at": "2026-12-'$day'T12:00:00+00:00"}'
    done
    curl 127.0.0.1:8080/events -H "Authorization: Bearer $FEED" --json '{"events": [
      {"type": "booking", "id": "e1", "at": "2026-12-01T09:00:00Z", "flight": "XX1-dec04",
       "fare": "Q", "booking": "K7P2QX", "passengers": ["1", "2"]},
      {"type": "fare_closed", "id": "e2", "at": "2026-12-02T00:00:00Z", "flight": "XX1-dec11",
       "fare": "Q"}]}'
    curl 127.0.0.1:8080/flights/XX1-dec11/demand -H "Authorization: Bearer $ANALYST"

The last reply has `"total":{"recorded":0,"unseen":2.000,"estimated":2.000}`.

## Routes
Managers can also call the analysts' routes. An error is `{"error": code, "message": …}`, with a
`field` if one is at fault. Ids and names are 1 to 64 letters, digits, hyphens or underscores.

| Role | Route | What it does |
|-|-|-|
| Feed | `PUT /flights/:id` | Adds or replaces one departure. Write `departs_at` in the origin's local time, with its offset |
| Feed | `POST /events` | Records a batch of events |
| Analyst | `GET /flights/:id` | The flight |
| Analyst | `GET /flights/:id/curve?fare=` | Additions, cancellations and net bookings, on each day and to date |
| Analyst | `GET /flights/:id/demand?group=` | Recorded, unseen and estimated demand for each fare |
| Analyst | `GET /flights/:id/demand/:fare?group=` | The same for one fare, day by day, with its closures |
| Analyst | `GET /flights/:id/pace?group=&against=` | `ahead`, `on_pace`, `behind` or `unknown`, against similar flights or [one that you pick](#pace-against-one-flight) |
| Analyst | `GET /pace?status=&group=&limit=&from=` | The pace of the flights on sale, by departure |
| Analyst | `GET /flights/:id/forecast?group=` | The flight's strength, and each fare's recorded, unseen, to-come and forecast demand |
| Analyst | `GET /flights/:id/forecast/:fare?group=` | The same for one fare, on every day from the first day of sale to day 0 |
| Analyst | `GET /forecasts?group=&limit=&from=` | The strength, total forecast and `unfilled_days` of the flights on sale, by departure |
| Analyst | `GET /groups`, `GET /holidays` | What managers have defined |
| Manager | `PUT` or `DELETE /groups/:id` and `/holidays/:id` | Defines or removes one |
| Anyone | `GET /healthz` | Whether the service is ready |

Every query parameter is optional. On a route that takes some, any other name gets 400, with that
name as `field`, even if it has no value. Case matters. That comes after 401 and 403, and before an
unknown flight, fare or group. The other routes ignore their query.

`/pace` judges `limit` flights a page (20, or up to 50), and shows those with `status`. So a page may
be empty: pass its `next` as `from` until that's null. `/forecasts` has the same flights and pages,
but no `status`. Each line of both has the `group` that its flight used, or null if it's in none.
A flight that's retimed during paging can be missed or repeated, and a made-up `from` gives the first
page. A page of forecasts is promised in 10 seconds only if its flights are on one route.

### Pace against one flight
To compare a flight with one other, such as the same one last year, give that one's id as `against`.
Its route, date, holidays and groups don't matter. For the two flights above:

    curl '127.0.0.1:8080/flights/XX1-dec11/pace?against=XX1-dec04' -H "Authorization: Bearer $ANALYST"

    {"flight":"XX1-dec11","days_before":0,"net":0,"usual_net":2.000,"flights_compared":1,
     "status":"on_pace","compared_with":{"group":null,"holidays":[],"flights":["XX1-dec04"]}}

- `usual_net` is the named flight's net bookings, at `days_before` its own departure.
- `status` goes by the tolerances that the flight would use anyway, or those of `group`, which only
  the flight itself has to be in. `min_flights` and `max_flights` don't apply.
- The reply is 200 and `unknown`, with no `usual_net` and `flights_compared` 0, if none of the
  flight's own days is over, or if the named flight is called off or has no figure for that day. It
  has none if it hasn't finished the day, or wasn't on sale by its end. So of two flights on sale, ask
  for the later one's pace against the earlier. A called-off one isn't listed in `compared_with`.
- An unknown `against` gets 404. One that's malformed, empty or the flight itself gets 400.

### Resending a flight
A resend that moves the departure earlier gets 409 `after_departure`, and changes nothing, if any of
the flight's additions is dated more than 48 hours after the new departure, even one that's since
been canceled. Any other refusal comes first. A resend that keeps or delays the departure isn't
refused for this, even if such additions are already stored.

A wrong departure that this rule allows can't be told from a real retiming. **Send timetabled
departures, and not delays,** which can change a flight's weekday, and so what it's compared with.

### Called-off flights
The feed calls a flight off by sending it with `"called_off": true`. That's false when it's left out,
even on a resend. No flight is compared with a called-off one, and `/pace` and `/forecasts` don't list
it, so it takes no place in `max_flights` or `limit`. Its own reports still answer, though its
forecast has nothing to come, and its events are still accepted. Calling it off cancels nobody.

### Flights without bookings
A flight that has departed and never had a passenger added, by a `booking` or a `flight_change`, is
likely to have been sent without its bookings. So it isn't chosen for another flight's pace, demand
or forecast, isn't in `compared_with`, and takes no place in `max_flights`. One addition brings it
back, even if that's later canceled, but fare events don't. Its own reports still answer, and
`against` may name it. An empty flight that hasn't departed counts like any other.

A flight whose bookings are only partly loaded isn't left out, and looks weak.

### Events
Each event has a `type`, an `id` of its own and the time it happened, `at`.

| `type` | Other fields |
|-|-|
| `booking` | `booking`, `passengers`, `flight`, `fare` |
| `cancellation` | `booking`, `passengers`, `flight` |
| `flight_change` | `booking`, `passengers`, `from`, `to`, and the `fare` on the new flight |
| `fare_opened`, `fare_closed` | `flight`, `fare` |

A batch has at most 1,000 events, 5,000 passengers and 1 MiB, and is safe to send again. If one of
its events is refused, none is saved, and a 409 says which and why ([the codes](src/refusal.stet)).
A new `booking`, or a `flight_change` onto a flight, is refused as `after_departure` if it's dated
more than 48 hours after that flight departs.

A fare event that's dated after departure is accepted, but has no effect on any report. Otherwise,
if a fare's earliest event, by `at`, is `fare_opened`, the fare was closed from the start of sales
until then. A fare with no events is open throughout, even one that's added to the flight later. So:
- **Send `fare_opened` when you add a fare** to a flight that's already on sale.
- **Don't send a first `fare_opened` just to confirm that a fare is open,** unless it's dated at the
  start of sales.

### Groups and holidays

    curl -X PUT 127.0.0.1:8080/groups/weekend -H "Authorization: Bearer $MANAGER" --json '{
      "routes": [{"origin": "LHR", "destination": "JFK"}], "weekdays": ["fri", "sat"]}'
    curl -X PUT 127.0.0.1:8080/holidays/thanksgiving -H "Authorization: Bearer $MANAGER" --json '{
      "airports": ["JFK"], "periods": [{"first": "2026-11-25", "last": "2026-11-29"},
                                       {"first": "2027-11-24", "last": "2027-11-28"}]}'

| A group's optional fields | Default | Meaning |
|-|-|-|
| `weekdays`, `hours`, `periods` | all | The local weekdays, hours and dates on which its flights depart |
| `max_flights` | 52 | A flight is compared with this many, up to 200, that depart nearest to it |
| `min_flights` | 1 | With fewer to go by, there's no estimate, pace or `usual` |
| `tolerance_percent`, `tolerance_bookings` | 10, 2 | A flight is on pace while it's within either of these |

Unless `?group=` names one, a flight uses the first group by name that has it, or else the flights
on its route and weekday. In any group, it's compared only with flights that depart during the same
holidays as it does, or like it during none, unless `against` names another. A holiday without
`airports` applies everywhere. Among group names, capitals come before small letters, so `Trial` is
before `atlantic`.

## The figures
- **Day n** is the 24 hours that end exactly n days before departure. Day 0 is the last.
- **A flight change** is a cancellation on one flight and an addition on another. A curve's
  `moved_out` and `moved_in` say how many of each were changes.
- **Pace** compares net bookings at the end of the flight's latest whole day with the other flights'
  average on the same day before their own departures.
- **Unseen demand** on a day is the average sales of the flights on which the fare was open all of
  that day, times the part of the day for which it was closed. The flight's own sales in that fare,
  on that day and strictly inside a closure, are then taken off. That stops at zero, and nothing
  carries over to another day. Sales here are passengers who came by a `booking`, even if they later
  canceled, and not by a `flight_change`.
- **Estimated demand** is recorded additions, of both kinds, plus unseen demand. A closed day gets
  none while it's `pending` (not over yet), or if it's `unfilled` (too few flights stayed open). So
  an estimate with `unfilled_days` is likely to be low.

### What limits an estimate
- It isn't scaled to how well the flight itself sold. Fares tend to close on the stronger flights,
  so that makes it more likely to be low than high. A forecast is scaled.
- Only the nearest `max_flights` are tried, and `compared_with` lists them even if they're no use.
  Flights with more days left aren't tried, and a minute's closure rules a flight out for that day.
  So a day can be `unfilled`, or a pace `unknown`, though another flight could have answered.
- Demand is counted before cancellations.
- A cancellation and a new booking on one flight, as for a change of fare, is a new addition.
- A passenger counts as demand at each move onto a flight, even a return to one that they'd left.
- Each fare is estimated alone. Someone who found one closed and bought a dearer one may be counted
  twice in the flight's total.
- A called-off flight goes on gaining unseen demand while a fare is closed, in its forecast as in its
  demand, since the feed doesn't say when it was called off.

## Forecasts
A forecast says where a flight's demand will end up. Each total has `recorded` additions, as in
demand, `unseen` demand, demand `to_come`, and their sum, `forecast`. Flights that have departed or
aren't on sale yet have forecasts too.

- **The flights compared** are chosen as for demand, but only from those that have departed.
- **`usual`,** for a fare and day, is the average sales of those that were on sale with the fare open
  all of that day. It's null if there are fewer than `min_flights`. Sales are counted as in demand.
- **`strength`** is (the flight's sales + 20) / (usual sales + 20), over all its fares, so 1.5 means
  half as much again as usual. The 20 keeps a few early bookings from swinging it. A fare's day
  counts only if it's over, has a `usual`, and the flight was on sale with that fare open all of it.
- **A day's `unseen`** is `usual` × `strength` × the part of the day for which the fare has been
  closed so far, even today. Sales during a closure are taken off as in demand, down to zero.
- **A day's `to_come`** is `usual` × `strength` × the part of the day that's after both now and the
  start of sales. It counts even if the fare is closed now. A called-off flight has none.
- **A day without `usual`** gets neither. It's one of the `unfilled_days` if it has closed time or
  time to come.

`usual`, `strength` and each of those products are rounded to the nearest thousandth, halves up, and
the rest is worked out from the rounded values. Totals are exact sums.

### Forecast or demand?
Use the forecast to decide something about a flight that's still on sale, such as whether to close a
cheap fare, since demand has nothing to come and doesn't fill today. Also use the forecast for
the unseen demand of a flight that sold much better or worse than its peers, even once it has flown.

Use demand for a figure that isn't scaled by the flight's own sales, as when one large party has
skewed its strength, or to see each closure. It also compares with flights that haven't departed, so
it may answer on a new route where a forecast can't. The two `unseen` figures are estimates of the
same thing, so don't add them.

### What limits a forecast
Apart from the scaling, what limits an estimate limits a forecast too. Also:
- It's demand, and not passengers on board. It knows nothing of the seats that are left, takes off no
  cancellations, and expects no more flight changes.
- One strength is applied to every fare and day. A flight that only sold earlier than usual, or to
  one large party, looks strong throughout. So does one whose buyers moved up from a closed fare.
- With few days to go by, strength stays near 1, so an early forecast is mostly the peers' average.
- `usual` comes from flights that stayed open, which tend to be the weaker ones, and may come from
  just one. Raise `min_flights` to ask for more.
- A forecast with `unfilled_days` is likely to be low. That's so for a flight that went on sale
  earlier than its peers, or a fare that they all closed. `/forecasts` sums that count over a
  flight's fares, so a day that two fares lack counts twice.
- Demand is taken to be even through a day. Today's sales are recorded at once, but only move
  strength when the day is over.
- It's one figure, with no range around it.

## What's proved
The proofs cover recording an event and working out a report's figures. That a report starts from
the right flights, fare events and settings is mostly only tested, as listed at the end. In
every count, day 0 includes the bookings, cancellations and changes that are dated after departure.

**Events**
- An event whose id is already recorded changes nothing.
- A new event is accepted just when all of these hold, though it's saved only if its whole batch is:
  - Its flights and fare have been sent, and it isn't dated over five minutes ahead.
  - Anyone it removes has a seat on that flight, and anyone it adds has none.
  - It isn't older than those passengers' last events on those flights.
  - It adds nobody before a flight's sales start, or over 48 hours after it departs.
  - If it's a flight change, its two flights are different.
- A booking adds each of its passengers once, and a cancellation removes each once. A flight change
  takes each off one flight once, and puts them on the other once. None changes anyone else's seat,
  or whether a fare is open. A fare's event sets just that fare at that time, and changes no seat.
- A passenger of a booking never holds two seats on one flight at once.
- No route edits or removes an event, an addition or a cancellation. None can save a booking in a
  fare that its flight lacks, or leave one from before the flight went on sale.
- No route turns a stored addition into one that's more than 48 hours after departure.
- A well-formed resend of a flight is accepted just when it keeps every fare, starts its sales no
  later than its first addition and, if it departs earlier, leaves no addition over 48 hours after.

**Curves**
- A curve has each day once, in order, from the first day of sale to today, or to day 0 once the
  flight has departed. It goes past today only for an event that's dated later.
- Each count is just the passengers who joined or left on that day, or by its end. The days sum to
  the totals, and the last total leaves nobody out.
- Net bookings are additions minus cancellations, and to date they're the seats that were held then.

**Demand**
- Every estimate is its recorded figure plus its unseen one, which is never negative.
- A day's recorded figure is just its additions. A fare's days have no gap and sum to its totals,
  and its recorded total is all the additions that are stored for it.
- A fare's closures are just the times when it was closed, between the start of sales and now or
  departure. It's closed from a `fare_closed` to the next `fare_opened`. It also starts closed if its
  earliest event is a `fare_opened` that isn't dated after departure.
- A day is filled just when it's over, the fare was closed for some of it, and at least `min_flights`
  of the flights compared had the fare on sale and open for all of their own day of that number.
- A filled day's unseen demand is just as [described above](#the-figures), to the nearest thousandth.
  No other day gets any.

**Pace**
- A flight is judged at the end of its latest whole day. A flight that it's compared with counts just
  when its own day of that number is over, and it was on sale by the end of it. `usual_net` is those
  flights' average net bookings then, to the nearest thousandth.
- It's `unknown` just when too few flights count, or none of the flight's own days is over.
  Otherwise it's `on_pace` within either tolerance, `ahead` above both and `behind` below both.
- With `against`, no flight but the named one is listed or counted, and it's never the flight itself.
  `usual_net` is exactly that one's net bookings on the same day. The pace is `unknown` just in
  [the cases listed above](#pace-against-one-flight).

**Forecasts**
- Every forecast is its recorded figure plus its unseen and to-come ones, which are never negative.
- `usual`, `strength`, each day's figures and `unfilled_days` are just as described above, with their
  rounding. So a day on which a fare was closed adds nothing for it to either side of strength.
- No moment counts as both unseen and to come. A day's unseen and to-come demand together are at
  most `usual` × `strength` × the part of it that's on sale, plus 0.001 for rounding.
- A flight that has departed or is called off has nothing to come.
- A fare has each day once, from the first day of sale to day 0. Its days sum to its totals, and the
  fares to the flight's. A fare's recorded total is all the additions that are stored for it.

**The flights compared, without `against`**
- They never include the flight itself, a called-off one, one that has departed and never had a
  passenger, or one outside the group that's used, and there are at most `max_flights`. The rest of
  the choice is only tested.
- The search uses a list in memory of the flights that have had a passenger. No route leaves one off
  it, or leaves it out of date. Filling it at each start is only tested.

**Where the proofs stop.** They trust the store's library, and end before a reply is written as JSON.
They do cover reading a flight's seats from the store, and finding the flight that `against` names.
They rely on the check below that no fare is removed.

**Only tested**
- Which group and tolerances are used, and which flights are in a group or a holiday.
- That the flights compared are the nearest with the same holidays, with none missed or chosen twice,
  and that one that's left out takes no place in `max_flights`.
- That a forecast is compared only with departed flights. The search for those is proved to find no
  others, but not that the routes use it.
- Reading fare events from the store, and giving each fare the other flights' sales and closures in
  that same fare, even where a page's flights share them.
- The pages of `/pace` and `/forecasts`, each line's `group` and sum of `unfilled_days`, and what each
  reply shows.
- Reading requests, which reports and query names are refused, and which reason a refused event or
  flight is given.
- That a batch is saved whole through crashes and races.
- Who may call each route, and that a token in two lists stops the start.
- Speed. Choosing flights doesn't read a route's whole history, even one that has no bookings.
  [A script](test/largest.py) checks that a full page of forecasts on one route answers within 10
  seconds, with 200 flights to compare, 52 fares and 730 days. A page takes longer if its flights
  differ in their fares or in the flights that they're compared with, and then more so the more
  events those have.

To test the reports, [one test](src/api/drawn.tests) draws flights, groups, holidays and dated events,
and compares each report with [a plain model](src/api/model.tests).

**Checked on every write:** only the feed changes flights and bookings, only managers change groups
and holidays, those stay within their quotas, and no event, flight or fare is removed.
