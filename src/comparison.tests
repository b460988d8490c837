import random { Rng }
import tasks
import time
import ./api/model { Airline }
import ./event { Booking, Event }
import ./group { Period, Periods }
import ./samples { departure, pick, to_boston }

fn flight_on(day: Int) -> Flight { samples.flight(departure + 24h * day) }

fn lone_booking(id: Str, flight: Flight) -> Event {
  at = flight.schedule.on_sale_at
  :booking(Booking { id, at, booking: "PNR", passengers: ["ann"], flight: id, fare: "Q" })
}

// Adds a flight with a passenger, without which it would be nobody's peer once it has departed.
fn State.add_booked(edit self, id: Str, flight: Flight) {
  @ledger.put_flight(id, flight)
  expect @ledger.record(lone_booking(id, flight), now: flight.schedule.departs_at)
}

// Daily flights to New York and Boston. The ids run from JFK-21 to JFK21, and JFK0 is the sample.
fn timetable() -> State {
  var state = State {}
  for day in -21..=21 {
    state.add_booked("JFK{day}", flight_on(day))
    state.add_booked("BOS{day}", Flight { ..flight_on(day), route: to_boston })
  }

  state
}

fn holiday_on(days: [Int]) -> Holiday {
  dates = days.map(day => flight_on(day).local_date())
  Holiday { periods: dates.map(date => Period { first: date, last: date }) }
}

fn peers(
  state: State,
  group_name: Text? = none,
  now: Moment = departure + 2400h,
  among: Among = :as_far_along,
) -> Text {
  choose(state, "JFK0", flight_on(0), group_name, now, among).peers.map(peer => peer.0).join(" ")
}

test "by default, peers have the same route and weekday, and have come at least as far" {
  state = timetable()
  expect peers(state) == "JFK-21 JFK-14 JFK-7 JFK7 JFK14 JFK21"
  expect peers(state, now: departure + 168h) == "JFK-21 JFK-14 JFK-7 JFK7"
  expect peers(state, now: departure + 167h) == "JFK-21 JFK-14 JFK-7"
  expect peers(state, now: departure - 200h) == "JFK-21 JFK-14 JFK-7"
}

test "a forecast's peers have departed, and the others take no place in max_flights" {
  var state = timetable()
  expect peers(state, now: departure - 168h, among: :departed) == "JFK-21 JFK-14 JFK-7"
  expect peers(state, now: departure - 168h - 1us, among: :departed) == "JFK-21 JFK-14"
  expect peers(state, now: departure + 168h, among: :departed) == "JFK-21 JFK-14 JFK-7 JFK7"

  state.groups.put("pair", Group { routes: [flight_on(0).route], max_flights: 2 })
  expect peers(state, now: departure - 100h) == "JFK-2 JFK-1"
  expect peers(state, now: departure - 100h, among: :departed) == "JFK-6 JFK-5"
}

test "a flight that never had a passenger is a peer until the instant that it departs" {
  var state = State {}
  state.ledger.put_flight("JFK-7", flight_on(-7))
  state.add_booked("JFK-70", flight_on(-70))
  expect peers(state, now: departure - 168h - 1us) == "JFK-70 JFK-7"
  expect peers(state, now: departure - 168h) == "JFK-70"
}

test "the first group that has the flight gives its nearest flights, unless another is asked for" {
  var state = timetable()
  state.groups.put("boston", Group { routes: [to_boston] })
  state.groups.put("coast", Group { routes: [flight_on(0).route, to_boston], max_flights: 3 })
  state.groups.put("weekend", Group {
    routes: [flight_on(0).route],
    weekdays: [:fri, :sat],
    max_flights: 2,
  })

  expect peers(state) == "BOS-1 JFK-1 BOS0"
  expect peers(state, "weekend") == "JFK-6 JFK1"
  expect peers(state, "boston") fails error.Error { status: 409, .. }
  expect peers(state, "nowhere") fails error.Error { status: 404, .. }
}

test "holiday flights are compared only with flights of the same holidays" {
  var state = timetable()
  state.holidays.put("carnival", holiday_on([-14, 7]))
  expect peers(state) == "JFK-21 JFK-7 JFK14 JFK21"

  state.holidays.put("fair", holiday_on([-10, 0, 7]))
  expect peers(state) == "JFK-10"
}

test "of peers that are equally near, the earlier is chosen, and then the first by id" {
  var state = timetable()
  for id in ["extra1", "extra2"] { state.add_booked(id, flight_on(-1)) }
  state.groups.put("pair", Group { routes: [flight_on(0).route], max_flights: 2 })
  expect peers(state) == "JFK-1 extra1"
}

// Ten years of flights to New York before the sample, three a day except on Saturdays.
fn long_timetable() -> State {
  var state = State {}
  for day in -3650..0 {
    if weekday_of(flight_on(day)) is :sat { continue }
    for hour in [9, 12, 18] {
      flight = samples.flight(departure + 24h * day + 1h * (hour - 12))
      state.add_booked("JFK{day}-{hour}", flight)
    }
  }

  state
}

// A test counts CPU time in steps, so this is the same on any machine. It's enough to read about a
// quarter of that timetable.
const search_limits = tasks.Limits { cpu: :total(1ms) }

test "a holiday's few peers are found without reading the rest of the route's history" {
  var state = long_timetable()
  state.holidays.put("fair", holiday_on([-365, 0]))
  expect tasks.isolated(limits: search_limits, () => peers(state))
    == "JFK-365-9 JFK-365-12 JFK-365-18"
}

test "a peer is found beyond years of called-off flights, without reading them" {
  var state = long_timetable()
  for (id, flight) in state.ledger.flights.all().to_list() {
    state.ledger.put_flight(id, Flight { ..flight, called_off: id != "JFK-3640-12" })
  }

  state.groups.put("daily", Group { routes: [flight_on(0).route] })
  expect tasks.isolated(limits: search_limits, () => peers(state)) == "JFK-3640-12"
}

test "a peer is found beyond years of flights that were sent without bookings, without reading them" {
  var state = State {}
  for (id, flight) in long_timetable().ledger.flights.all().to_list() {
    state.ledger.put_flight(id, flight)
  }

  state.add_booked("first", flight_on(-3700))
  state.groups.put("daily", Group { routes: [flight_on(0).route] })
  expect tasks.isolated(limits: search_limits, () => peers(state)) == "first"
}

// Days from the sample's departure. They're few, so that flights tie, and meet the ends of periods.
fn draw_day(edit rng: Rng) -> Int { pick(edit rng, [0, 0, 0, -364, -3000]) + rng.between(-4, 4) }

fn draw_flight(edit rng: Rng) -> Flight {
  after_noon = pick(edit rng, [0h, 0h, 11h, 12h - 1us, 12h, 13h])
  departs_at = departure + 24h * draw_day(edit rng) + after_noon
  Flight {
    ..samples.flight(departs_at),
    route: pick(edit rng, [flight_on(0).route, to_boston]),
    utc_offset: pick(edit rng, [0, 0, -1439, 1439]),
  }
}

// The first has this flight. They may overlap, and are in no order.
fn draw_periods(edit rng: Rng, flight: Flight) -> List<Period> {
  starts =
    [flight.local_date()] + List.filled_by(3, _ => flight_on(draw_day(edit rng)).local_date())
  starts.map(first => {
    Period { first, last: time.date(first.start_of_day() + 24h * pick(edit rng, [0, 0, 2, 9])) }
  })
}

// It has this flight.
fn draw_group(edit rng: Rng, flight: Flight) -> Group {
  var group = Group {
    routes: rng.sample([flight_on(0).route, to_boston], 2),
    max_flights: pick(edit rng, [1, 2, 3, 5, 20]),
  }

  if rng.chance(0.5) {
    group.weekdays = [weekday_of(flight), pick(edit rng, [Weekday.sat, :sun])]
  }

  if rng.chance(0.5) {
    group.hours = [flight.local_hour(), pick(edit rng, [0, 12, 23])]
  }

  if rng.chance(0.3) { group.periods = draw_periods(edit rng, flight) }
  group
}

test "whatever dates and hours are alike, the search is right and skips the others" (seed: u64) {
  set_time_limit(120s)
  var rng = random.new(seed), state = long_timetable()
  for number in 0..30 { state.add_booked("F{number}", draw_flight(edit rng)) }
  for number in 0..10 {
    state.ledger.put_flight("empty{number}", draw_flight(edit rng))
  }

  var airline = Airline {
    flights: state.ledger.flights.all().to_map(),
    events: state.ledger.events.all().values(),
  }

  for number in 0..10 {
    id = "F{number}"
    flight = airline.flight(id)
    group = draw_group(edit rng, flight)
    state.groups.put("g", group)
    airline.groups["g"] = group

    for name in ["h1", "h2"] {
      periods: Periods = if rng.chance(0.3) { draw_periods(edit rng, flight) } else { [] }
      state.holidays.put(name, Holiday { periods })
      airline.holidays[name] = Holiday { periods }
    }

    now = departure + 24h * rng.between(-5, 5)
    found = tasks.isolated(limits: search_limits, () => choose(state, id, flight, none, now).peers)
    expect found.map(peer => peer.0) == airline.compare(id, none, now)?.basis.flights

    flown = tasks.isolated(
      limits: search_limits,
      () => choose(state, id, flight, none, now, :departed).peers,
    )
    expect flown.map(peer => peer.0)
      == airline.compare(id, none, now, only_departed: true)?.basis.flights
  }
}
