// The owner's cases of disruptions and feed slips, which mustn't skew the figures.
import json
import server/scenarios { Reply, kill, start }
import /src/availability { Closure }
import /src/event { Booking, Cancellation, Event, FareEvent, FlightChange }
import /src/flight { Name }
import /src/main { TestFlight, as_analyst, as_manager, post_events, put_flight, with_server }

with scenarios

// One route's weekly flights. C departed a week before a scene starts, and D and E are on sale.
table Weekly | weeks_from_now: Int {
  a          | -3
  b          | -2
  c          | -1
  d          | 1
  e          | 2
}

const scene_start = Moment.from_seconds(1_803_891_600)

fn Weekly.departure(self) -> Moment { scene_start + 168h * @weeks_from_now }

// The time that's this many hours into one of the flight's days.
fn Weekly.at(self, day: Int, hour: Int = 12) -> Moment {
  @departure() - 24h * (day + 1) + 1h * hour
}

fn Weekly.put(self, called_off: Bool? = none) -> Reply {
  put_flight(@name, TestFlight {
    on_sale_at: "{@departure() - 24h * 30}",
    departs_at: "{@departure()}",
    called_off,
  })
}

fn with_flown_flights(scene: fn()) {
  with_server(() => {
    for flight in [Weekly.a, :b, :c] { expect flight.put().status() == 201 }
    scene()
  })
}

fn send(event: Event) { expect post_events([event]).int_at("recorded") == 1 }

fn booking(flight: Weekly, count: Int, at: Moment, fare: Str = "Q") -> Booking {
  id = "{flight.name}-{fare}-{at.micros()}"
  passengers = List.filled_by(count, i => Name("p{i}"))
  Booking { id, at, booking: id, passengers, flight: flight.name, fare }
}

fn book(flight: Weekly, count: Int, day: Int, hour: Int = 12, fare: Str = "Q") {
  send(:booking(booking(flight, count, flight.at(day, hour), fare)))
}

// The flight then flies with nobody, but is still compared with.
fn book_and_cancel(flight: Weekly) {
  booked = booking(flight, 1, flight.at(9), fare: "Y")
  send(:booking(booked))
  send(:cancellation(Cancellation {
    id: "cancel-{booked.id}",
    at: flight.at(8),
    booking: booked.booking,
    passengers: booked.passengers,
    flight: flight.name,
  }))
}

// Moves all of a booking's passengers to Q on another flight.
fn change(booked: Booking, to: Weekly, at: Moment) -> Event {
  :flight_change(FlightChange {
    id: "move-{booked.id}",
    at,
    booking: booked.booking,
    passengers: booked.passengers,
    from: booked.flight,
    to: to.name,
    fare: "Q",
  })
}

fn fare_event(flight: Weekly, at: Moment) -> FareEvent {
  FareEvent { id: "fare-{flight.name}-{at.micros()}", at, flight: flight.name, fare: "Q" }
}

fn close_on_day_5(flight: Weekly, from_hour: Int = 0, until_hour: Int = 24) {
  send(:fare_closed(fare_event(flight, flight.at(5, from_hour))))
  send(:fare_opened(fare_event(flight, flight.at(5, until_hour))))
}

fn report(flight: Weekly, path: Str) -> Reply { as_analyst().get("/flights/{flight.name}/{path}") }

fn unseen(flight: Weekly) -> Text { report(flight, "demand/Q").json_at("total.unseen") }

fn expect_c(peers: List<Text>, unseen_demand: Str, usual_net: Str, status: Str) {
  for path in ["pace", "demand", "demand/Q"] {
    expect report(:c, path).json_at("compared_with.flights") == json.encode(peers)
  }

  pace = report(:c, "pace")
  expect pace.json_at("usual_net") == usual_net and pace.text_at("status") == status
  expect unseen(:c) == unseen_demand
}

test "a flight is nobody's peer while it's called off, and takes no place in max_flights" {
  with_flown_flights(() => {
    book(:a, 10, day: 5)
    book_and_cancel(:b)
    book(:c, 10, day: 9, fare: "Y")
    close_on_day_5(:c)
    expect_c(["a", "b"], unseen_demand: "5.000", usual_net: "5.000", status: "ahead")

    expect Weekly.b.put(called_off: true).status() == 200
    expect_c(["a"], unseen_demand: "10.000", usual_net: "10.000", status: "on_pace")
    kill()
    start([])
    expect_c(["a"], unseen_demand: "10.000", usual_net: "10.000", status: "on_pace")

    expect Weekly.b.put().status() == 200
    expect_c(["a", "b"], unseen_demand: "5.000", usual_net: "5.000", status: "ahead")

    expect Weekly.b.put(called_off: true).status() == 200
    nearest = `{"routes":[{"origin":"LHR","destination":"JFK"}],"max_flights":1}`
    expect as_manager().put("/groups/nearest", nearest).status() == 201
    expect_c(["a"], unseen_demand: "10.000", usual_net: "10.000", status: "on_pace")
  })
}

test "a called-off flight leaves /pace, but keeps its reports and passengers, and takes events" {
  with_flown_flights(() => {
    for flight in [Weekly.a, :b, :c] { book_and_cancel(flight) }
    for flight in [Weekly.d, :e] { expect flight.put().status() == 201 }
    booked = booking(:d, 1, scene_start - 2h)
    send(:booking(booked))
    expect Weekly.d.put(called_off: true).status() == 200

    page = as_analyst().get("/pace?limit=1")
    expect page.text_at("flights.0.flight") == "e" and page.json_at("next") == "null"
    for path in ["curve", "demand", "pace"] { expect report(:d, path).status() == 200 }
    expect report(:d, "pace").json_at("compared_with.flights") == `["a","b","c"]`

    send(change(booked, to: :e, at: scene_start - 1h))
    book(:d, 1, day: 9)
  })
}

fn closures(flight: Weekly) -> List<Closure> {
  json.decode<List<Closure>>(report(flight, "demand/Q").json_at("closures"))
}

test "a fare that opens late was closed from the start of sales, until an earlier event arrives" {
  with_flown_flights(() => {
    book(:a, 10, day: 5)
    (midday, opened_at) = (Weekly.b.at(5), Weekly.b.at(5, hour: 24))
    send(:fare_opened(fare_event(:b, opened_at)))
    close_on_day_5(:c)
    expect unseen(:c) == "10.000" and unseen(:b) == "10.000"
    expect closures(:b) == [Closure { from: Weekly.b.departure() - 24h * 30, until: opened_at }]

    send(:fare_closed(fare_event(:b, midday)))
    expect closures(:b) == [Closure { from: midday, until: opened_at }]
    expect unseen(:b) == "5.000"
  })
}

test "a fare that's first opened after departure wasn't closed, unless the flight is put back" {
  with_flown_flights(() => {
    (on_sale_at, opened_at) = (Weekly.b.departure() - 24h * 30, Weekly.b.departure() + 1s)
    send(:fare_opened(fare_event(:b, opened_at)))
    expect closures(:b) == []

    put_back = TestFlight { on_sale_at: "{on_sale_at}", departs_at: "{opened_at}" }
    expect put_flight("b", put_back).status() == 200
    expect closures(:b) == [Closure { from: on_sale_at, until: opened_at }]
  })
}

test "passengers who were moved onto a peer count in its pace, but fill no closed day" {
  with_flown_flights(() => {
    for flight in [Weekly.a, :b] { book(flight, 10, day: 5) }
    moved = booking(:a, 6, Weekly.a.at(9), fare: "Y")
    send(:booking(moved))
    send(change(moved, to: :b, at: Weekly.b.at(5)))
    close_on_day_5(:c)

    expect_c(["a", "b"], unseen_demand: "10.000", usual_net: "13.000", status: "behind")
    expect report(:b, "demand/Q").int_at("total.recorded") == 16
  })
}

test "sales during a closure are taken off its unseen demand, which stops at zero" {
  (sold, total) = each(
    (4, `{"recorded":4,"unseen":6.000,"estimated":10.000}`),
    (12, `{"recorded":12,"unseen":0.000,"estimated":12.000}`),
  )

  with_flown_flights(() => {
    for flight in [Weekly.a, :b] { book(flight, 10, day: 5) }
    close_on_day_5(:c)
    book(:c, sold, day: 5)

    demand = report(:c, "demand/Q")
    expect demand.json_at("total") == total
    expect demand.int_at("days.25.days_before") == 5
      and demand.text_at("days.25.status") == "filled"
  })
}

test "a sale at the instant that a fare closes or opens isn't taken off" {
  with_flown_flights(() => {
    for flight in [Weekly.a, :b] { book(flight, 10, day: 5) }
    close_on_day_5(:c, from_hour: 6, until_hour: 18)
    for (count, hour) in [(2, 6), (1, 12), (3, 18)] { book(:c, count, 5, hour) }
    total = `{"recorded":6,"unseen":4.000,"estimated":10.000}`
    expect report(:c, "demand/Q").json_at("total") == total

    // Closing it again starts no new closure, so the sale at hour 12 is still inside one.
    send(:fare_closed(fare_event(:c, Weekly.c.at(5, hour: 12))))
    expect report(:c, "demand/Q").json_at("total") == total
  })
}

fn net_on_day_0(flight: Weekly) -> Int { report(flight, "curve").int_at("days.30.on_day.net") }

test "nobody joins a flight over 48 hours after it departs, but its other events are accepted" {
  with_flown_flights(() => {
    deadline = Weekly.a.departure() + 48h
    (on_a, on_b) = (booking(:a, 2, deadline), booking(:b, 1, Weekly.b.at(9)))
    for booked in [on_a, on_b] { send(:booking(booked)) }

    for late in [Event.booking(booking(:a, 2, deadline + 1s)), change(on_b, :a, deadline + 1s)] {
      refused = post_events([:booking(booking(:a, 5, deadline - 1h)), late])
      expect refused.status() == 409 and refused.text_at("error") == "after_departure"
      expect net_on_day_0(:a) == 2 and report(:b, "pace").int_at("net") == 1
    }

    at = deadline + 24h
    send(:cancellation(Cancellation {
      id: "left",
      at,
      booking: on_a.booking,
      passengers: ["p0"],
      flight: "a",
    }))

    send(change(Booking { ..on_a, passengers: ["p1"] }, :b, at))
    send(:fare_closed(fare_event(:a, at)))
    expect net_on_day_0(:a) == 0
  })
}
