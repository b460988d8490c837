// Draws a small airline, sends it to the server, and checks the reports against model.tests. Each
// value comes from a short list, so that flights are often alike, and times often tie.
import format { Flat }
import json
import random { Rng }
import time
import server/scenarios { Reply, power_loss, start, wait }
import ./model {
  Airline, Amount, Comparison, Demand, FareDemand, FareForecast, Figures, Forecast, Pace,
}
import ./scenes { scene_start }
import /src/event { Booking, Cancellation, Event, FareEvent, FlightChange }
import /src/flight { Airport, Fares, Flight, Name, Route }
import /src/group { Group, Holiday, Period, Weekday }
import /src/main { TestFlight, as_analyst, as_manager, post_events, put_flight, with_server }
import /src/samples { pick, to_boston, to_new_york }
import /src/schedule { Schedule }

with scenarios

const first_noon = scene_start + 3h

const routes: List<Route> = [to_new_york, to_boston, Route { origin: "MAN", destination: "JFK" }]

fn draw_flight(edit rng: Rng) -> Flight {
  day = 7 * rng.between(-2, 1) + pick(edit rng, [0, 0, 1])
  departs_at = first_noon + 24h * day + pick(edit rng, [0h, 0h, 6h, 12h])
  on_sale_for = pick(edit rng, [30h, 96h, 120h, 126h, 192h])
  fares: List<Fares> = [["Y", "Q"], ["Q", "Y"], ["Y", "Q"], ["Y"]]
  Flight {
    route: routes[pick(edit rng, [0, 0, 0, 0, 1, 2])],
    schedule: Schedule { on_sale_at: departs_at - on_sale_for, departs_at },
    utc_offset: pick(edit rng, [0, 0, 0, -300, 750]),
    fares: pick(edit rng, fares),
    called_off: rng.chance(0.1),
  }
}

fn draw_periods(edit rng: Rng) -> List<Period> {
  List.filled_by(rng.between(1, 2), _ => {
    first = first_noon + 24h * (7 * rng.between(-2, 1) + rng.below(2))
    Period { first: time.date(first), last: time.date(first + 24h * pick(edit rng, [0, 1, 7])) }
  })
}

fn draw_group(edit rng: Rng) -> Group {
  min_flights = pick(edit rng, [1, 1, 2])
  var group = Group {
    routes: rng.sample(routes, rng.between(1, 3)),
    min_flights,
    max_flights: min_flights + pick(edit rng, [0, 1, 50]),
    tolerance_percent: pick(edit rng, [0, 50, 100]),
    tolerance_bookings: u16(rng.below(3)),
  }

  if rng.chance(0.25) { group.weekdays = rng.sample([Weekday.mon, :tue, :wed], 2) }
  if rng.chance(0.25) { group.hours = rng.sample([time.Hour(0), 7, 12, 18], 2) }
  if rng.chance(0.25) { group.periods = draw_periods(edit rng) }
  group
}

fn draw_holiday(edit rng: Rng) -> Holiday {
  airports: List<Airport> = ["LHR", "JFK", "BOS"]
  Holiday { periods: draw_periods(edit rng), airports: rng.sample(airports, rng.below(2)) }
}

// A time from `earliest` to a little after departure, which is often at or beside a day's end.
// Returns none if the server wouldn't take such a time yet.
fn draw_time(edit rng: Rng, flight: Flight, earliest: Moment) -> Moment? {
  latest = min(flight.schedule.departs_at + 12h, Clock.now() + 4m)
  if latest < earliest { return none }
  steps = rng.between(0, (latest - earliest).micros() / 6h.micros())
  at = earliest + 6h * steps + pick(edit rng, [0s, 0s, 1us, -1us, 17m])
  max(earliest, min(at, latest))
}

// A booking, and then changes and a cancellation for some of its passengers, on these flights.
fn draw_journey(edit rng: Rng, airline: Airline, ids: [Text], booking: Name) -> List<Event> {
  var events = List<Event>(), passengers: List<Name> = ["ann", "bo", "cy", "di"]
  var aboard: (Name, Moment)? = none
  for leg in 0..pick(edit rng, [1, 1, 2, 3]) {
    to = Name(pick(edit rng, ids))
    if aboard?.0 == to { continue }
    flight = airline.flight(to)
    on_sale_at = flight.schedule.on_sale_at
    at = draw_time(edit rng, flight, max(on_sale_at, aboard?.1 else on_sale_at)) else continue
    id = Name("{booking}-{leg}")
    fare = pick(edit rng, flight.fares)
    passengers = rng.sample(passengers, rng.between(1, passengers.size))
    events.push(match aboard {
      none => :booking(Booking { id, at, booking, passengers, flight: to, fare })
      some((from, _)) =>
        :flight_change(FlightChange { id, at, booking, passengers, from, to, fare })
    })

    aboard = (to, at)
  }

  (flight, since) = aboard else return events
  if rng.chance(0.3) and draw_time(edit rng, airline.flight(flight), since) is some(at) {
    passengers = rng.sample(passengers, rng.between(1, passengers.size))
    events.push(:cancellation(Cancellation {
      id: "{booking}-end",
      at,
      booking,
      passengers,
      flight,
    }))
  }

  events
}

// These are in no order, and may be dated before the flight went on sale.
fn draw_fare_event(edit rng: Rng, airline: Airline, id: Name) -> Event? {
  flight_id = Name(pick(edit rng, airline.flights.keys()))
  flight = airline.flight(flight_id)
  at = try draw_time(edit rng, flight, flight.schedule.on_sale_at - 12h)
  sent = FareEvent { id, at, flight: flight_id, fare: pick(edit rng, flight.fares) }
  if rng.chance(0.5) { :fare_closed(sent) } else { :fare_opened(sent) }
}

fn send_events(edit airline: Airline, edit rng: Rng, round: Int) {
  // Of the last two flights, one gets its passengers a round late, and the other never does.
  ids = airline.flights.keys()
  var events = List<Event>()
  for number in 0..25 {
    events += draw_journey(edit rng, airline, ids.first_items(10 + round), "B{round}-{number}")
    if draw_fare_event(edit rng, airline, "E{round}-{number}") is some(event) { events.push(event) }
  }

  // The earlier ones are sent again too, which should change nothing.
  airline.events += events
  expect post_events(airline.events).int_at("recorded") == events.size
}

fn send_flight(edit airline: Airline, id: Str, flight: Flight) {
  reply = put_flight(id, TestFlight {
    origin: flight.route.origin,
    destination: flight.route.destination,
    on_sale_at: "{flight.schedule.on_sale_at}",
    departs_at: time.Timestamp.of(flight.schedule.departs_at).format_with_offset(flight.utc_offset),
    fares: flight.fares.map(fare => "{fare}"),
    called_off: flight.called_off,
  })

  expect reply.status() == if airline.flights.has(id) { 200 } else { 201 }
  airline.flights[id] = flight
}

fn retime_a_flight(edit airline: Airline, edit rng: Rng) {
  id = pick(edit rng, airline.flights.keys())
  var flight = airline.flight(id)
  flight.schedule.departs_at += pick(edit rng, [-24h, -6h, 6h, 24h])
  send_flight(edit airline, id, flight)
}

fn call_off_or_restore_a_flight(edit airline: Airline, edit rng: Rng) {
  id = pick(edit rng, airline.flights.keys())
  flight = airline.flight(id)
  send_flight(edit airline, id, Flight { ..flight, called_off: not flight.called_off })
}

// Defines or replaces some groups and holidays.
fn manage(edit airline: Airline, edit rng: Rng) {
  for name in rng.sample(["g1", "g2", "g3"], rng.below(3)) {
    group = draw_group(edit rng)
    expect as_manager().put("/groups/{name}", json.encode(group)).body == json.encode(group)
    airline.groups[name] = group
  }

  for name in rng.sample(["h1", "h2"], rng.below(3)) {
    holiday = draw_holiday(edit rng)
    expect as_manager().put("/holidays/{name}", json.encode(holiday)).body == json.encode(holiday)
    airline.holidays[name] = holiday
  }
}

// Gets a report, and checks what the flight was compared with.
fn get_compared(path: Str, chosen: Comparison) -> Reply {
  reply = as_analyst().get(path)
  expect reply.json_at("compared_with") == json.encode(chosen.basis)
  reply
}

fn check_demand(airline: Airline, id: Str, query: Str, chosen: Comparison) {
  summary = get_compared("/flights/{id}/demand?{query}", chosen)
  fares = airline.flight(id).fares
  expect summary.int_at("fares.size") == fares.size

  var unseen: Amount = 0
  for index, fare in fares {
    var now = Clock.now()
    reply = get_compared("/flights/{id}/demand/{fare}?{query}", chosen)
    shown = json.decode<FareDemand>(reply.body)

    // A closure that's still going on ends when the server read its clock, during the request.
    if shown.closures.last() is some(last) and now <= last.until <= Clock.now() { now = last.until }
    expected = airline.demand(id, fare, chosen, now)
    expect shown == expected
    expect summary.text_at("fares.{index}.fare") == fare
    expect summary.json_at("fares.{index}.total") == json.encode(expected.total)
    expect summary.int_at("fares.{index}.unfilled_days") == expected.unfilled_days
    unseen += expected.total.unseen
  }

  expect summary.json_at("total") == json.encode(Demand(airline.additions(id, none), unseen))
}

fn check_pace_and_demand(airline: Airline, id: Str, group: Text?) {
  query = "group={group else ""}"
  chosen = airline.compare(id, group, Clock.now()) else {
    for report in ["pace", "demand", "demand/Y"] {
      expect as_analyst().get("/flights/{id}/{report}?{query}").status() == 409
    }

    return
  }

  expect json.decode<Pace>(get_compared("/flights/{id}/pace?{query}", chosen).body)
    == airline.pace(id, chosen, Clock.now())
  check_demand(airline, id, query, chosen)
}

fn check_pace_against(airline: Airline, id: Str, group: Text?, named: Str) {
  path = "/flights/{id}/pace?group={group else ""}&against={named}"
  match airline.compare(id, group, Clock.now()) {
    none => expect as_analyst().get(path).status() == 409
    some(_) if named == id => expect as_analyst().get(path).status() == 400
    some(usual) => {
      chosen = airline.against(named, usual)
      expect json.decode<Pace>(get_compared(path, chosen).body)
        == airline.pace(id, chosen, Clock.now())
    }
  }
}

// Today's figures move with the clock, which the server read at some time since the request was
// sent. This returns none if a thousandth has tipped since then, and the caller then asks again.
fn steady_forecast(airline: Airline, id: Str, chosen: Comparison, sent_at: Moment) -> Forecast? {
  expected = airline.forecast(id, chosen, sent_at)
  if expected == airline.forecast(id, chosen, Clock.now()) { expected } else { none }
}

fn check_forecast(airline: Airline, id: Str, group: Text?) {
  now = Clock.now()
  query = "group={group else ""}"
  chosen = airline.compare(id, group, now, only_departed: true) else {
    for report in ["forecast", "forecast/Y"] {
      expect as_analyst().get("/flights/{id}/{report}?{query}").status() == 409
    }

    return
  }

  summary = get_compared("/flights/{id}/forecast?{query}", chosen)
  replies = airline.flight(id).fares
    .map(fare => get_compared("/flights/{id}/forecast/{fare}?{query}", chosen))
  expected =
    steady_forecast(airline, id, chosen, now) else return check_forecast(airline, id, group)
  expect summary.json_at("strength") == json.encode(expected.strength)
  expect summary.json_at("total") == json.encode(expected.total)
  expect summary.int_at("fares.size") == expected.fares.size
  for index, part in expected.fares {
    expect summary.text_at("fares.{index}.fare") == part.fare
    expect summary.json_at("fares.{index}.total") == json.encode(part.total)
    expect summary.int_at("fares.{index}.unfilled_days") == part.unfilled_days
    expect replies[index].json_at("strength") == json.encode(expected.strength)
    expect json.decode<FareForecast>(replies[index].body) == part
  }
}

fn check_curve(airline: Airline, id: Str, fare: Text?) {
  expect as_analyst().get("/flights/{id}/curve?fare={fare else ""}").json_at("days")
    == json.encode(airline.curve(id, fare, Clock.now()))
}

data PaceLine { flight: Text, departs_at: Moment, group: Text?, pace: Flat<Pace> }
data PacePage is json.Json { flights: List<PaceLine>, next: Text? }

fn check_pace_pages(airline: Airline, group: Text?, status: Str) {
  now = Clock.now()
  var expected = List<PaceLine>()
  for id, flight in airline.flights {
    Schedule { on_sale_at, departs_at } = flight.schedule
    if flight.called_off or not (on_sale_at <= now < departs_at) { continue }
    chosen = airline.compare(id, group, now) else continue
    pace = airline.pace(id, chosen, now)
    if status == "" or status == pace.status {
      expected.push(PaceLine {
        flight: id,
        departs_at,
        group: chosen.basis.group,
        pace: Flat(pace),
      })
    }
  }

  var listed = List<PaceLine>(), from = ""
  loop {
    reply = as_analyst().get("/pace?limit=2&group={group else ""}&status={status}&from={from}")
    page = json.decode<PacePage>(reply.body)
    listed += page.flights
    from = page.next else break
  }

  expect listed == expected.sorted_by(line => (line.departs_at, line.flight[..]))
}

data ForecastLine {
  flight: Text,
  departs_at: Moment,
  group: Text?,
  strength: Amount,
  total: Figures,
  unfilled_days: Int,
}

data ForecastPage is json.Json { flights: List<ForecastLine>, next: Text? }

fn check_forecast_pages(airline: Airline, group: Text?, limit: Int) {
  var from = ""
  loop {
    query = "limit={limit}&group={group else ""}&from={from}"
    paces = json.decode<PacePage>(as_analyst().get("/pace?{query}").body)
    now = Clock.now()
    page = json.decode<ForecastPage>(as_analyst().get("/forecasts?{query}").body)
    flights = paces.flights.filter_map(line => {
      chosen = airline.compare(line.flight, group, now, only_departed: true)
        else panic("it's in the group")
      Forecast { strength, total, fares } = try steady_forecast(airline, line.flight, chosen, now)
      unfilled_days = fares.sum(fare => fare.unfilled_days)
      ForecastLine {
        flight: line.flight,
        departs_at: line.departs_at,
        group: chosen.basis.group,
        strength,
        total,
        unfilled_days,
      }
    })

    if flights.size < paces.flights.size { continue }
    expect page == ForecastPage { flights, next: paces.next }
    from = paces.next else break
  }
}

fn check_reports(airline: Airline, edit rng: Rng) {
  group = if rng.chance(0.3) { rng.choice(airline.groups.keys()) } else { none }
  check_pace_pages(airline, group, pick(edit rng, ["", "", "ahead", "behind", "unknown"]))
  check_forecast_pages(airline, group, limit: pick(edit rng, [2, 50]))
  for id, flight in airline.flights {
    fare: Text? = if rng.chance(0.5) { pick(edit rng, flight.fares) } else { none }
    check_curve(airline, id, fare)
    check_pace_and_demand(airline, id, group)
    check_pace_against(airline, id, group, named: pick(edit rng, airline.flights.keys()))
    check_forecast(airline, id, group)
  }
}

test "the reports on a drawn airline agree with a plain model" (seed: u64) {
  set_time_limit(120s)
  with_server(() => {
    var rng = random.new(seed), airline = Airline {}
    for number in 0..12 {
      send_flight(edit airline, "F{number}", draw_flight(edit rng))
    }

    // Stop just short of the hours at which days end, so that an event may be dated on the next.
    wait(first_noon - 2m - Clock.now())
    for round in 0..2 {
      wait(6h * rng.below(5))
      manage(edit airline, edit rng)
      send_events(edit airline, edit rng, round)
      if round == 1 {
        retime_a_flight(edit airline, edit rng)
        call_off_or_restore_a_flight(edit airline, edit rng)
        power_loss()
        start([])
      }

      check_reports(airline, edit rng)
    }
  })
}
