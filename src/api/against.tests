// The owner's cases of a flight's pace against one that the analyst names, and then the odd ones.
import json
import time
import server/scenarios { Reply, wait }
import /src/event { Booking, Cancellation, Event, FlightChange }
import /src/flight { Name, Route }
import /src/group { Group, Holiday, Period }
import /src/main {
  TestFlight, as_analyst, as_feed, as_manager, post_events, put_flight, with_server,
}

with scenarios

const c_departs_at = Moment.from_seconds(1_803_891_600) + 84h  // 84 hours into a scene.
const to_new_york = Route { origin: "LHR", destination: "JFK" }
const to_boston = Route { origin: "LHR", destination: "BOS" }

table Sample | days_before_c: Int | destination: Str | booked_on_day_9: Int {
  a          | 14                 | "JFK"            | 20
  b          | 7                  | "JFK"            | 30
  c          | 0                  | "JFK"            | 40
  l          | 365                | "JFK"            | 50
  x          | 3                  | "BOS"            | 37
}

fn Sample.departure(self) -> Moment { c_departs_at - 24h * @days_before_c }
fn Sample.middle_of(self, day: Int) -> Moment { @departure() - 24h * day - 12h }

fn Sample.flight(self) -> TestFlight {
  TestFlight {
    destination: @destination,
    on_sale_at: "{@departure() - 24h * 30}",
    departs_at: "{@departure()}",
  }
}

fn send(event: Event) { expect post_events([event]).int_at("recorded") == 1 }

fn party(count: Int) -> List<Name> { List.filled_by(count, i => Name("p{i}")) }

fn book(flight: Sample, count: Int, day: Int) {
  id = "{flight.name}-{day}"
  at = flight.middle_of(day)
  send(:booking(Booking {
    id,
    at,
    booking: id,
    passengers: party(count),
    flight: flight.name,
    fare: "Q",
  }))
}

fn with_five_flights(scene: fn()) {
  with_server(() => {
    for sample in Sample.all {
      expect put_flight(sample.name, sample.flight()).status() == 201
      book(sample, sample.booked_on_day_9, day: 9)
    }

    at = Sample.l.middle_of(day: 6)
    send(:cancellation(Cancellation {
      id: "left",
      at,
      booking: "l-9",
      passengers: party(4),
      flight: "l",
    }))

    book(:l, 25, day: 2)
    scene()
  })
}

fn put_group(name: Str, group: Group) {
  expect as_manager().put("/groups/{name}", json.encode(group)).status() == 201
}

fn put_narrow_group() {
  put_group("narrow", Group { routes: [to_new_york], min_flights: 4, tolerance_percent: 0 })
}

fn ask(query: Str) -> Reply { as_analyst().get("/flights/c/pace?{query}") }

// C's status, net and usual net on day 4, how many flights were compared, and which are listed.
fn summary(query: Str) -> Text {
  reply = ask(query)
  expect reply.status() == 200 and reply.int_at("days_before") == 4
  fields = ["status", "net", "usual_net", "flights_compared", "compared_with.flights"]
  fields.map(field => reply.json_at(field).trim_suffix(".000").replace(`"`, "")).join(" ")
}

test "a flight that's ahead of its peers is behind last year's, for just that request" {
  with_five_flights(() => {
    at_first = ask("").body
    expect summary("") == "ahead 40 25 2 [a,b]"
    expect ask("against=l").body
      == `{"flight":"c","days_before":4,"net":40,"usual_net":46.000,"flights_compared":1,`
        + `"status":"behind","compared_with":{"group":null,"holidays":[],"flights":["l"]}}`
    expect ask("").body == at_first
  })
}

test "the named flight may be on another route, and still on sale" {
  with_five_flights(() => { expect summary("against=x") == "on_pace 40 37 1 [x]" })
}

test "the flight's group gives the tolerances, but its min_flights doesn't apply" {
  with_five_flights(() => {
    put_narrow_group()
    expect summary("") == "unknown 40 null 3 [l,a,b]"
    expect summary("against=x") == "ahead 40 37 1 [x]"
    expect ask("against=x").text_at("compared_with.group") == "narrow"
  })
}

test "another group's tolerances can be asked for, if the flight itself is in it" {
  with_five_flights(() => {
    put_narrow_group()
    put_group("wide", Group { routes: [to_new_york], tolerance_percent: 20 })
    expect summary("against=l") == "behind 40 46 1 [l]"
    expect summary("against=l&group=wide") == "on_pace 40 46 1 [l]"

    put_group("other", Group { routes: [to_boston] })
    expect ask("against=x&group=other").status() == 409
  })
}

test "a holiday flight can be compared with an ordinary one" {
  with_five_flights(() => {
    date = time.date(c_departs_at)
    fair = Holiday { periods: [Period { first: date, last: date }] }
    expect as_manager().put("/holidays/fair", json.encode(fair)).status() == 201
    expect summary("") == "unknown 40 null 0 []"
    expect summary("against=b") == "ahead 40 30 1 [b]"
    expect ask("against=b").json_at("compared_with.holidays") == `["fair"]`
  })
}

test "a change between the two flights counts on each by its own days" {
  with_five_flights(() => {
    send(:flight_change(FlightChange {
      id: "moved",
      at: Sample.b.middle_of(day: 8),
      booking: "b-9",
      passengers: party(10),
      from: "b",
      to: "c",
      fare: "Q",
    }))

    expect summary("against=b") == "ahead 50 20 1 [b]"
    expect summary("against=l") == "on_pace 50 46 1 [l]"
  })
}

test "against has to name one other flight, and only analysts and managers may ask" {
  with_five_flights(() => {
    expect ask("against=nowhere").status() == 404
    for bad in ["c", "a,b", "", "%20", "a".repeat(65), "a&against=b"] {
      refused = ask("against={bad}")
      expect refused.status() == 400 and refused.text_at("field") == "against"
    }

    expect as_manager().get("/flights/c/pace?against=l").body == ask("against=l").body
    expect as_feed().get("/flights/c/pace?against=l").status() == 403
  })
}

test "the errors for a flight or a group are the same with against" {
  with_five_flights(() => {
    put_group("other", Group { routes: [to_boston] })
    for path in [
      "nowhere/pace?group=", "c/pace?group=nowhere", "c/pace?group=other", "c/pace?group=a,b",
    ] {
      without = as_analyst().get("/flights/{path}")
      for named in ["l", "c", "nowhere", ""] {
        refused = as_analyst().get("/flights/{path}&against={named}")
        expect refused.status() == without.status() and refused.body == without.body
      }
    }
  })
}

test "no other route takes against" {
  with_five_flights(() => {
    reports =
      ["curve", "demand", "demand/Q", "forecast", "forecast/Q"].map(name => "/flights/c/{name}")
    for path in reports + ["/pace", "/forecasts"] {
      for named in ["l", "a,b"] {
        refused = as_analyst().get("{path}?against={named}")
        expect refused.status() == 400 and refused.text_at("field") == "against"
      }
    }
  })
}

test "a called-off flight isn't compared with even if it's named, but has a pace of its own" {
  with_five_flights(() => {
    expect put_flight("l", TestFlight { ..Sample.l.flight(), called_off: true }).status() == 200
    expect summary("against=l") == "unknown 40 null 0 []"
    expect as_analyst().get("/flights/l/pace?against=a").json_at("usual_net") == "20.000"

    expect put_flight("l", Sample.l.flight()).status() == 200
    expect summary("against=l") == "behind 40 46 1 [l]"
  })
}

test "the pace is unknown until the named flight has reached the same day" {
  with_five_flights(() => {
    expect as_analyst().get("/flights/l/pace?against=c").body
      == `{"flight":"l","days_before":0,"net":71,"usual_net":null,"flights_compared":0,`
        + `"status":"unknown","compared_with":{"group":null,"holidays":[],"flights":["c"]}}`
    wait(84h)
    expect as_analyst().get("/flights/l/pace?against=c").json_at("usual_net") == "40.000"
  })
}

test "the pace is unknown if either flight wasn't on sale by the end of that day" {
  with_five_flights(() => {
    day_4_ends = c_departs_at - 96h
    for (id, on_sale_at) in [("in-time", day_4_ends), ("late", day_4_ends + 1us)] {
      expect put_flight(id, TestFlight { ..Sample.c.flight(), on_sale_at: "{on_sale_at}" }).status()
        == 201
    }

    expect summary("against=in-time") == "ahead 40 0 1 [in-time]"
    expect summary("against=late") == "unknown 40 null 0 [late]"
    expect as_analyst().get("/flights/late/pace?against=l").body
      == `{"flight":"late","days_before":4,"net":0,"usual_net":null,"flights_compared":0,`
        + `"status":"unknown","compared_with":{"group":null,"holidays":[],"flights":["l"]}}`
  })
}
