// Draws a small airline, sends it to the server, and checks the reports against model.tests. Each
// value comes from a short list, so that flights are often alike, and times often tie.
import json
import random { Rng }
import time
import server/scenarios { wait }
import ./model { Airline }
import /src/flight { Airport, Fares, Flight, Route }
import /src/group { Group, Holiday, Period, Weekday }
import /src/main { TestFlight, as_analyst, as_manager, put_flight, with_server }
import /src/schedule { Schedule }

with scenarios

const first_noon = Moment.from_seconds(1_803_902_400)  // Three hours after a scene starts.

const routes: List<Route> = [
  Route { origin: "LHR", destination: "JFK" },
  Route { origin: "LHR", destination: "BOS" },
  Route { origin: "MAN", destination: "JFK" },
]

fn pick<T: Copy>(edit rng: Rng, choices: [T]) -> T {
  rng.choice(choices) else panic("there's a choice")
}

fn draw_flight(edit rng: Rng) -> Flight {
  day = 7 * rng.between(-2, 1) + pick(edit rng, [0, 0, 1])
  departs_at = first_noon + 24h * day + pick(edit rng, [0h, 0h, 6h, 12h])
  on_sale_for = pick(edit rng, [30h, 96h, 120h, 126h, 192h])
  fares: List<Fares> = [["Y", "Q"], ["Q", "Y"], ["Y", "Q"], ["Y"]]
  Flight {
    route: routes[pick(edit rng, [0, 0, 0, 0, 1, 2])],
    schedule: Schedule { on_sale_at: departs_at - on_sale_for, departs_at },
    utc_offset: pick(edit rng, [0, 0, 0, -300, 750]),
    fares: pick(edit rng, fares),
  }
}

fn draw_periods(edit rng: Rng) -> List<Period> {
  List.filled_by(rng.between(1, 2), _ => {
    start = first_noon + 24h * (7 * rng.between(-2, 1) + rng.below(2))
    Period { first: time.date(start), last: time.date(start + 24h * pick(edit rng, [0, 1, 7])) }
  })
}

fn draw_group(edit rng: Rng) -> Group {
  min_flights = pick(edit rng, [1, 1, 2])
  var group = Group {
    routes: rng.sample(routes, rng.between(1, 3)),
    min_flights,
    max_flights: min_flights + pick(edit rng, [0, 1, 50]),
    tolerance_percent: pick(edit rng, [0, 50, 100]),
    tolerance_bookings: u16(rng.below(3)),
  }

  if rng.chance(0.25) { group.weekdays = rng.sample([Weekday.mon, :tue, :wed], 2) }
  if rng.chance(0.25) { group.hours = rng.sample([time.Hour(0), 7, 12, 18], 2) }
  if rng.chance(0.25) { group.periods = draw_periods(edit rng) }
  group
}

fn draw_holiday(edit rng: Rng) -> Holiday {
  airports: List<Airport> = ["LHR", "JFK", "BOS"]
  Holiday { periods: draw_periods(edit rng), airports: rng.sample(airports, rng.below(2)) }
}

fn send_flight(edit airline: Airline, id: Str, flight: Flight) {
  reply = put_flight(id, TestFlight {
    origin: flight.route.origin,
    destination: flight.route.destination,
    on_sale_at: "{flight.schedule.on_sale_at}",
    departs_at: time.Timestamp.of(flight.schedule.departs_at).format_with_offset(flight.utc_offset),
    fares: flight.fares.map(fare => "{fare}"),
  })

  expect reply.status() == if airline.flights.has(id) { 200 } else { 201 }
  airline.flights[id] = flight
}

// Defines or replaces some groups and holidays.
fn manage(edit airline: Airline, edit rng: Rng) {
  for name in rng.sample(["g1", "g2", "g3"], rng.below(3)) {
    group = draw_group(edit rng)
    expect as_manager().put("/groups/{name}", json.encode(group)).body == json.encode(group)
    airline.groups[name] = group
  }

  for name in rng.sample(["h1", "h2"], rng.below(3)) {
    holiday = draw_holiday(edit rng)
    expect as_manager().put("/holidays/{name}", json.encode(holiday)).body == json.encode(holiday)
    airline.holidays[name] = holiday
  }
}

fn check_comparisons(airline: Airline, id: Str, group: Text?) {
  path = "/flights/{id}"
  query = "group={group else ""}"
  chosen = airline.compare(id, group, Clock.now()) else {
    for report in ["pace", "demand", "demand/Y"] {
      expect as_analyst().get("{path}/{report}?{query}").status() == 409
    }

    return
  }

  for report in ["pace", "demand", "demand/Y"] {
    expect as_analyst().get("{path}/{report}?{query}").json_at("compared_with")
      == json.encode(chosen.basis)
  }
}

fn check_reports(airline: Airline, edit rng: Rng) {
  group = if rng.chance(0.3) { rng.choice(airline.groups.keys()) } else { none }
  for id, _ in airline.flights { check_comparisons(airline, id, group) }
}

test "the reports on a drawn airline agree with a plain model" (seed: u64) {
  set_time_limit(120s)
  with_server(() => {
    var rng = random.new(seed), airline = Airline {}
    for number in 0..10 {
      send_flight(edit airline, "F{number}", draw_flight(edit rng))
    }

    for _ in 0..2 {
      manage(edit airline, edit rng)
      check_reports(airline, edit rng)
      wait(6h * rng.below(8))
    }
  })
}
