// The owner's cases of reports that could mislead without warning.
import json
import time
import server/scenarios { Reply, anonymous, kill, set_disk_fault, start }
import /src/event { Booking, Cancellation, Event, FareEvent, FlightChange }
import /src/flight { Name, Route }
import /src/group { Group, Holiday, Period }
import /src/main {
  TestFlight, as_analyst, as_feed, as_manager, post_events, put_flight, with_server,
}

with scenarios

const c_departs_at = Moment.from_seconds(1_803_891_600) + 84h  // 84 hours into a scene.
const to_new_york = Route { origin: "LHR", destination: "JFK" }

table Weekly | weeks_after_c: Int {
  e          | -3
  a          | -2
  b          | -1
  c          | 0
  d          | 1
  f          | 2
}

fn Weekly.departure(self) -> Moment { c_departs_at + 168h * @weeks_after_c }

// The time that's this many hours into one of the flight's days.
fn Weekly.at(self, day: Int, hour: Int = 12) -> Moment {
  @departure() - 24h * (day + 1) + 1h * hour
}

fn departing(departs_at: Moment) -> TestFlight {
  TestFlight { on_sale_at: "{departs_at - 24h * 30}", departs_at: "{departs_at}" }
}

fn Weekly.put(self) {
  expect put_flight(@name, departing(@departure())).status() == 201
}

fn send(event: Event) { expect post_events([event]).int_at("recorded") == 1 }

fn party(count: Int) -> List<Name> { List.filled_by(count, i => Name("p{i}")) }

fn booking(flight: Weekly, count: Int, day: Int) -> Booking {
  id = "{flight.name}-{day}"
  at = flight.at(day)
  Booking { id, at, booking: id, passengers: party(count), flight: flight.name, fare: "Q" }
}

fn cancel(booked: Booking, at: Moment) {
  Booking { booking, passengers, flight, .. } = booked
  send(:cancellation(Cancellation { id: "cancel-{booking}", at, booking, passengers, flight }))
}

fn fare_event(flight: Str, fare: Str, at: Moment) -> FareEvent {
  FareEvent { id: "{flight}-{fare}-at-{at.micros()}", at, flight, fare }
}

fn with_three_flights(scene: fn()) {
  with_server(() => {
    for flight in [Weekly.a, :b, :c] {
      flight.put()
      send(:booking(booking(flight, 40, day: 9)))
    }

    for flight in [Weekly.a, :b] { send(:booking(booking(flight, 60, day: 0))) }
    scene()
  })
}

fn put_group(name: Str, group: Group) {
  expect as_manager().put("/groups/{name}", json.encode(group)).status() == 201
}

fn report(flight: Weekly, path: Str) -> Reply { as_analyst().get("/flights/{flight.name}/{path}") }

// These fields of a reply, without quotes or a whole number's decimals.
fn fields(reply: Reply, paths: [Str]) -> Text {
  paths.map(path => reply.json_at(path).trim_suffix(".000").replace(`"`, "")).join(" ")
}

fn pace(flight: Weekly, query: Str = "") -> Text {
  fields(report(flight, "pace?{query}"), ["status", "usual_net", "compared_with.flights"])
}

fn peers(flight: Weekly, path: Str) -> Text {
  fields(report(flight, path), ["compared_with.flights"])
}

fn forecast_of_c() -> Text { fields(report(:c, "forecast"), ["total.forecast"]) }

// These fields of C's line in a list.
fn listed(path: Str, names: [Str]) -> Text {
  page = as_analyst().get(path)
  expect page.text_at("flights.0.flight") == "c"
  fields(page, names.map(name => "flights.0.{name}").map(name => name[..]))
}

test "flights that flew with no bookings sent aren't compared with, even if they have fare events" {
  with_three_flights(() => {
    for weeks in 1..=8 {
      expect put_flight("a-{weeks}", departing(Weekly.a.departure() - 168h * weeks)).status() == 201
    }

    expect pace(:c) == "on_pace 40 [a,b]"
    expect forecast_of_c() == "100" and peers(:c, "forecast") == "[a,b]"
    expect listed("/pace", ["status", "usual_net"]) == "on_pace 40"
    expect listed("/forecasts", ["total.forecast"]) == "100"

    send(:fare_closed(fare_event("a-1", "Y", Weekly.a.at(5) - 168h)))
    send(:fare_closed(fare_event("b", "Q", Weekly.b.at(0, hour: 0))))
    send(:fare_opened(fare_event("b", "Q", Weekly.b.at(0, hour: 6))))
    expect fields(report(:b, "demand"), ["total.unseen", "compared_with.flights"]) == "15 [a]"
  })
}

test "a flight that flew with nobody takes no place in max_flights, until one passenger is added" {
  with_three_flights(() => {
    Weekly.e.put()
    put_group("nearest", Group { routes: [to_new_york], max_flights: 1 })
    expect pace(:a) == "on_pace 100 [b]"
    expect pace(:e) == "behind 100 [a]"
    expect pace(:c, "against=e") == "ahead 0 [e]"

    booked = booking(:e, 1, day: 9)
    send(:booking(booked))
    cancel(booked, Weekly.e.at(8))
    expect pace(:a) == "ahead 0 [e]"
  })
}

test "a peer is compared with as it was last saved" {
  with_three_flights(() => {
    called_off = TestFlight { ..departing(Weekly.b.departure()), called_off: true }
    set_disk_fault(:full)
    expect put_flight("b", called_off).status() == 507
    expect peers(:c, "pace") == "[a,b]"
  })
}

test "after a restart, even on a full disk, just the same flights are left out" {
  with_three_flights(() => {
    Weekly.e.put()
    kill()
    set_disk_fault(each(:ok, :full))
    start([])
    expect pace(:c) == "on_pace 40 [a,b]"
  })
}

test "an empty flight counts until it departs, and a flight change brings one back" {
  with_three_flights(() => {
    for flight in [Weekly.e, :d, :f] { flight.put() }
    expect peers(:f, "pace") == "[a,b,c,d]"

    send(:flight_change(FlightChange {
      id: "moved",
      at: Weekly.a.at(8),
      booking: "a-9",
      passengers: party(1),
      from: "a",
      to: "e",
      fare: "Q",
    }))

    expect pace(:c) == "ahead 26.333 [e,a,b]"
  })
}

test "the list of forecasts says when one had nothing to go by" {
  with_three_flights(() => {
    expect listed("/forecasts", ["total.forecast", "unfilled_days"]) == "100 0"

    date = time.date(c_departs_at)
    fair = Holiday { periods: [Period { first: date, last: date }] }
    expect as_manager().put("/holidays/fair", json.encode(fair)).status() == 201
    expect listed("/forecasts", ["total.forecast", "unfilled_days"]) == "40 8"
    expect fields(report(:c, "forecast"), ["fares.0.unfilled_days", "fares.1.unfilled_days"])
      == "4 4"
  })
}

// B as it was first sent, but departing this much earlier.
fn b_earlier_by(time_earlier: Duration) -> TestFlight {
  departs_at = Weekly.b.departure()
  TestFlight { ..departing(departs_at), departs_at: "{departs_at - time_earlier}" }
}

fn resend_b(flight: TestFlight) -> Text {
  reply = put_flight("b", flight)
  if reply.status() == 200 { "200" } else { "{reply.status()} {reply.text_at("error")}" }
}

test "a flight can't be brought forward to over 48 hours before one of its bookings" {
  with_three_flights(() => {
    at_first = as_analyst().get("/flights/b").body
    for time_earlier in [24h * 14, 60h + 1s] {
      expect resend_b(b_earlier_by(time_earlier)) == "409 after_departure"
      expect as_analyst().get("/flights/b").body == at_first and forecast_of_c() == "100"
    }

    expect resend_b(b_earlier_by(60h)) == "200"
  })
}

test "a canceled booking still limits a resend, but a late cancellation or fare event doesn't" {
  with_three_flights(() => {
    at = Weekly.b.departure() + 72h
    cancel(booking(:b, 60, day: 0), at)
    send(:fare_closed(fare_event("b", "Q", at)))
    expect resend_b(b_earlier_by(24h * 14)) == "409 after_departure"
    expect resend_b(b_earlier_by(1h)) == "200"
    expect resend_b(b_earlier_by(-24h * 14)) == "200"
  })
}

test "a resend that departs too early is refused for any other reason first" {
  with_three_flights(() => {
    too_early = b_earlier_by(72h)
    expect resend_b(b_earlier_by(24h * 30)) == "400 bad_request"
    late_sales = TestFlight { ..too_early, on_sale_at: "{Weekly.b.at(8)}" }
    for flight in [late_sales, TestFlight { ..late_sales, fares: ["Q"] }] {
      expect resend_b(flight) == "409 before_sales_open"
    }

    refused = put_flight("b", TestFlight { ..too_early, fares: ["Q"] })
    expect refused.status() == 409
      and refused.body == `{"error":"conflict","message":"a fare can't be removed"}`
  })
}

test "a name that a route doesn't take is refused, after the caller and before the flight" {
  with_three_flights(() => {
    for (path, stray) in [
      ("/flights/c/pace?agianst=a", "agianst"),
      ("/flights/c/curve?Fare=Q", "Fare"),
      ("/flights/c/demand?grup=", "grup"),
      ("/flights/c/demand/Q?x", "x"),
      ("/flights/c/forecast/Q?x=1", "x"),
      ("/flights/nowhere/forecast?x=1", "x"),
      ("/flights/a,b/forecast?x=1", "x"),
      ("/flights/c/forecast/M?group=nowhere&x=1", "x"),
      ("/pace?against=a", "against"),
      ("/forecasts?status=ahead", "status"),
    ] {
      refused = as_analyst().get(path)
      expect refused.status() == 400 and refused.text_at("field") == stray
      expect as_feed().get(path).status() == 403 and anonymous().get(path).status() == 401
    }

    nameless = as_analyst().get("/pace?=1")
    expect nameless.status() == 400 and not nameless.body.contains(`"field"`)

    for path in ["/pace?", "/pace?group=&limit=5&", "/pace?%6cimit=5", "/healthz?x=1"] {
      expect as_analyst().get(path).status() == 200
    }
  })
}

// C's group and figures, as each list shows them.
fn lines_of_c(query: Str = "") -> (Text, Text) {
  (
    listed("/pace?{query}", ["group", "status", "usual_net"]),
    listed("/forecasts?{query}", ["group", "total.forecast"]),
  )
}

test "both lists say which group each flight used" {
  with_three_flights(() => {
    expect lines_of_c() == ("null on_pace 40", "null 100")
    put_group("atlantic", Group { routes: [to_new_york] })
    expect lines_of_c() == ("atlantic on_pace 40", "atlantic 100")

    to_boston = Route { origin: "LHR", destination: "BOS" }
    x = TestFlight { ..departing(Weekly.b.departure()), destination: to_boston.destination }
    expect put_flight("x", x).status() == 201
    send(:booking(Booking { ..booking(:b, 160, day: 9), id: "x-9", flight: "x" }))
    put_group("Trial", Group { routes: [to_new_york, to_boston] })
    expect lines_of_c() == ("Trial behind 80", "Trial 64")
    expect lines_of_c("group=atlantic") == ("atlantic on_pace 40", "atlantic 100")
  })
}
