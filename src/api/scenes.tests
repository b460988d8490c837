// The flights, steps and setups that the tests of the routes share.
import json
import time
import server/scenarios { Reply }
import /src/event { Booking, Cancellation, Event, FareEvent, FlightChange }
import /src/flight { Name }
import /src/group { Group, Holiday, Period }
import /src/main { TestFlight, as_analyst, as_manager, post_events, put_flight, with_server }

pub const scene_start = Moment.from_seconds(1_803_891_600)  // Monday 2027-03-01, at 09:00 UTC

// When a scene starts, C departs in 84 hours, so it's halfway through its day 3. Each flight goes
// on sale 30 days before it departs, so G isn't on sale yet. Those to New York are on one weekday,
// except for L, which is last year's.
pub table Sample | days_after_c: Int | destination: Str {
  l              | -365              | "JFK"
  e              | -21               | "JFK"
  a              | -14               | "JFK"
  b              | -7                | "JFK"
  c              | 0                 | "JFK"
  d              | 7                 | "JFK"
  f              | 14                | "JFK"
  g              | 35                | "JFK"
  w              | -7                | "BOS"
  x              | -3                | "BOS"
  z              | 0                 | "BOS"
}

pub fn Sample.departure(self) -> Moment { scene_start + 84h + 24h * @days_after_c }

// The time that's this many hours into one of the flight's days.
pub fn Sample.at(self, day: Int, hour: Int = 12) -> Moment {
  @departure() - 24h * (day + 1) + 1h * hour
}

pub fn departing(departs_at: Moment) -> TestFlight {
  TestFlight { on_sale_at: "{departs_at - 24h * 30}", departs_at: "{departs_at}" }
}

pub fn Sample.flight(self) -> TestFlight {
  TestFlight { ..departing(@departure()), destination: @destination }
}

pub fn add_flights(flights: [Sample]) {
  for sample in flights {
    expect put_flight(sample.name, sample.flight()).status() == 201
  }
}

// Sends a flight again as it first was, apart from `called_off`.
pub fn resend(sample: Sample, called_off: Bool? = none) {
  expect put_flight(sample.name, TestFlight { ..sample.flight(), called_off }).status() == 200
}

pub fn send(event: Event) { expect post_events([event]).int_at("recorded") == 1 }

fn party(count: Int) -> List<Name> { List.filled_by(count, i => Name("p{i}")) }

// Its id doesn't depend on `count`, so a smaller one gives the same booking's first passengers.
pub fn booking_at(flight: Str, count: Int, at: Moment, fare: Str = "Q") -> Booking {
  id = "{flight}-{fare}-{at.micros()}"
  Booking { id, at, booking: id, passengers: party(count), flight, fare }
}

pub fn booking(flight: Sample, count: Int, day: Int, hour: Int = 12, fare: Str = "Q") -> Booking {
  booking_at(flight.name, count, flight.at(day, hour), fare)
}

pub fn book(flight: Sample, count: Int, day: Int, hour: Int = 12, fare: Str = "Q") {
  send(:booking(booking(flight, count, day, hour, fare)))
}

pub fn cancel(booked: Booking, at: Moment) {
  send(:cancellation(Cancellation {
    id: "cancel-{booked.id}",
    at,
    booking: booked.booking,
    passengers: booked.passengers,
    flight: booked.flight,
  }))
}

// The event that moves a booking's passengers to another flight.
pub fn change(booked: Booking, to: Sample, at: Moment, fare: Str = "Q") -> Event {
  :flight_change(FlightChange {
    id: "{booked.id}-to-{to.name}",
    at,
    booking: booked.booking,
    passengers: booked.passengers,
    from: booked.flight,
    to: to.name,
    fare,
  })
}

pub fn fare_event(flight: Str, at: Moment, fare: Str = "Q") -> FareEvent {
  FareEvent { id: "fare-{flight}-{fare}-{at.micros()}", at, flight, fare }
}

// Closes a fare for some or all of one day, and opens it again.
pub fn close_on(
  flight: Sample,
  day: Int,
  from_hour: Int = 0,
  until_hour: Int = 24,
  fare: Str = "Q",
) {
  send(:fare_closed(fare_event(flight.name, flight.at(day, from_hour), fare)))
  send(:fare_opened(fare_event(flight.name, flight.at(day, until_hour), fare)))
}

pub fn put_group(name: Str, group: Group) {
  expect as_manager().put("/groups/{name}", json.encode(group)).status() == 201
}

// Adds a holiday on just this flight's date.
pub fn put_holiday(name: Str, flight: Sample) {
  date = time.date(flight.departure())
  holiday = Holiday { periods: [Period { first: date, last: date }] }
  expect as_manager().put("/holidays/{name}", json.encode(holiday)).status() == 201
}

pub fn report(flight: Sample, path: Str) -> Reply {
  as_analyst().get("/flights/{flight.name}/{path}")
}

// These fields of a reply, without quotes or a whole number's decimals.
pub fn fields(reply: Reply, paths: [Str]) -> Text {
  paths.map(path => reply.json_at(path).trim_suffix(".000").replace(`"`, "")).join(" ")
}

pub fn pace_summary(flight: Sample, query: Str = "") -> Text {
  fields(report(flight, "pace?{query}"), ["status", "usual_net", "compared_with.flights"])
}

pub fn peers(flight: Sample, path: Str) -> Text {
  fields(report(flight, path), ["compared_with.flights"])
}

pub fn unseen(flight: Sample) -> Text { report(flight, "demand/Q").json_at("total.unseen") }

pub fn forecast_total(flight: Sample) -> Text {
  fields(report(flight, "forecast"), ["total.forecast"])
}

// A forecast's recorded, unseen, to-come and forecast demand.
pub fn figures(reply: Reply, path: Str = "total") -> Text {
  parts = ["recorded", "unseen", "to_come", "forecast"].map(part => reply.json_at("{path}.{part}"))
  parts.map(part => "{part.trim_suffix(".000")}").join(", ")
}

// These fields of C's line in a list.
pub fn line_of_c(path: Str, names: [Str]) -> Text {
  page = as_analyst().get(path)
  expect page.text_at("flights.0.flight") == "c"
  fields(page, names.map(name => "flights.0.{name}").map(name => name[..]))
}

// Runs a scene on a server that has these flights, and no bookings.
pub fn with_samples(flights: [Sample], scene: fn()) {
  with_server(() => {
    add_flights(flights)
    scene()
  })
}

// A, B and C have each booked 40 on day 9, and A and B 60 more on day 0. So C is on pace, and its
// forecast is 100.
pub fn with_steady_sales(scene: fn()) {
  with_samples([:a, :b, :c], () => {
    for flight in [Sample.a, :b, :c] { book(flight, 40, day: 9) }
    for flight in [Sample.a, :b] { book(flight, 60, day: 0) }
    scene()
  })
}

// C sold twice as much as A and B on day 9, and its Q was closed for all of day 5.
pub fn with_strong_c(scene: fn()) {
  with_samples([:a, :b, :c], () => {
    for (flight, on_day_5) in [(Sample.a, 8), (:b, 12)] {
      book(flight, 20, day: 9)
      book(flight, on_day_5, day: 5)
      book(flight, 6, day: 1, hour: 6, fare: "Y")
    }

    book(:c, 40, day: 9)
    close_on(:c, day: 5)
    scene()
  })
}
