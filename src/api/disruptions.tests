// The owner's cases of disruptions and feed slips, which mustn't skew the figures.
import json
import server/scenarios { kill, start }
import ./scenes {
  Sample, add_flights, book, booking, booking_at, cancel, change, close_on, fare_event, put_group,
  report, resend, scene_start, send, with_samples,
}
import /src/availability { Closure }
import /src/event { Booking, Event }
import /src/group { Group }
import /src/main { TestFlight, as_analyst, post_events, put_flight }
import /src/samples { to_new_york }

with scenarios

// The flight then flies with nobody, but is still compared with.
fn book_and_cancel(flight: Sample) {
  booked = booking(flight, 1, day: 9, fare: "Y")
  send(:booking(booked))
  cancel(booked, flight.at(8))
}

fn unseen(flight: Sample) -> Text { report(flight, "demand/Q").json_at("total.unseen") }

fn expect_b(peers: List<Text>, unseen_demand: Str, usual_net: Str, status: Str) {
  for path in ["pace", "demand", "demand/Q"] {
    expect report(:b, path).json_at("compared_with.flights") == json.encode(peers)
  }

  pace = report(:b, "pace")
  expect pace.json_at("usual_net") == usual_net and pace.text_at("status") == status
  expect unseen(:b) == unseen_demand
}

test "a flight is nobody's peer while it's called off, and takes no place in max_flights" {
  with_samples([:e, :a, :b], () => {
    book(:e, 10, day: 5)
    book_and_cancel(:a)
    book(:b, 10, day: 9, fare: "Y")
    close_on(:b, day: 5)
    expect_b(["e", "a"], unseen_demand: "5.000", usual_net: "5.000", status: "ahead")

    resend(:a, called_off: true)
    expect_b(["e"], unseen_demand: "10.000", usual_net: "10.000", status: "on_pace")
    kill()
    start([])
    expect_b(["e"], unseen_demand: "10.000", usual_net: "10.000", status: "on_pace")

    resend(:a)
    expect_b(["e", "a"], unseen_demand: "5.000", usual_net: "5.000", status: "ahead")

    resend(:a, called_off: true)
    put_group("nearest", Group { routes: [to_new_york], max_flights: 1 })
    expect_b(["e"], unseen_demand: "10.000", usual_net: "10.000", status: "on_pace")
  })
}

test "a called-off flight leaves /pace, but keeps its reports and passengers, and takes events" {
  with_samples([:e, :a, :b], () => {
    for flight in [Sample.e, :a, :b] { book_and_cancel(flight) }
    add_flights([:c, :d])
    booked = booking_at("c", 1, scene_start - 2h)
    send(:booking(booked))
    resend(:c, called_off: true)

    page = as_analyst().get("/pace?limit=1")
    expect page.text_at("flights.0.flight") == "d" and page.json_at("next") == "null"
    for path in ["curve", "demand", "pace"] { expect report(:c, path).status() == 200 }
    expect report(:c, "pace").json_at("compared_with.flights") == `["e","a","b"]`

    send(change(booked, to: :d, at: scene_start - 1h))
    book(:c, 1, day: 9)
  })
}

fn closures(flight: Sample) -> List<Closure> {
  json.decode<List<Closure>>(report(flight, "demand/Q").json_at("closures"))
}

test "a fare that opens late was closed from the start of sales, until an earlier event arrives" {
  with_samples([:e, :a, :b], () => {
    book(:e, 10, day: 5)
    (midday, opened_at) = (Sample.a.at(5), Sample.a.at(5, hour: 24))
    send(:fare_opened(fare_event("a", opened_at)))
    close_on(:b, day: 5)
    expect unseen(:b) == "10.000" and unseen(:a) == "10.000"
    expect closures(:a) == [Closure { from: Sample.a.departure() - 24h * 30, until: opened_at }]

    send(:fare_closed(fare_event("a", midday)))
    expect closures(:a) == [Closure { from: midday, until: opened_at }]
    expect unseen(:a) == "5.000"
  })
}

test "a fare that's first opened after departure wasn't closed, unless the flight is put back" {
  with_samples([:e, :a, :b], () => {
    (on_sale_at, opened_at) = (Sample.a.departure() - 24h * 30, Sample.a.departure() + 1s)
    send(:fare_opened(fare_event("a", opened_at)))
    expect closures(:a) == []

    put_back = TestFlight { on_sale_at: "{on_sale_at}", departs_at: "{opened_at}" }
    expect put_flight("a", put_back).status() == 200
    expect closures(:a) == [Closure { from: on_sale_at, until: opened_at }]
  })
}

test "passengers who were moved onto a peer count in its pace, but fill no closed day" {
  with_samples([:e, :a, :b], () => {
    for flight in [Sample.e, :a] { book(flight, 10, day: 5) }
    moved = booking(:e, 6, day: 9, fare: "Y")
    send(:booking(moved))
    send(change(moved, to: :a, at: Sample.a.at(5)))
    close_on(:b, day: 5)

    expect_b(["e", "a"], unseen_demand: "10.000", usual_net: "13.000", status: "behind")
    expect report(:a, "demand/Q").int_at("total.recorded") == 16
  })
}

test "sales during a closure are taken off its unseen demand, which stops at zero" {
  (sold, total) = each(
    (4, `{"recorded":4,"unseen":6.000,"estimated":10.000}`),
    (12, `{"recorded":12,"unseen":0.000,"estimated":12.000}`),
  )

  with_samples([:e, :a, :b], () => {
    for flight in [Sample.e, :a] { book(flight, 10, day: 5) }
    close_on(:b, day: 5)
    book(:b, sold, day: 5)

    demand = report(:b, "demand/Q")
    expect demand.json_at("total") == total
    expect demand.int_at("days.25.days_before") == 5
      and demand.text_at("days.25.status") == "filled"
  })
}

test "a sale at the instant that a fare closes or opens isn't taken off" {
  with_samples([:e, :a, :b], () => {
    for flight in [Sample.e, :a] { book(flight, 10, day: 5) }
    close_on(:b, day: 5, from_hour: 6, until_hour: 18)
    for (count, hour) in [(2, 6), (1, 12), (3, 18)] { book(:b, count, 5, hour) }
    total = `{"recorded":6,"unseen":4.000,"estimated":10.000}`
    expect report(:b, "demand/Q").json_at("total") == total

    // Closing it again starts no new closure, so the sale at hour 12 is still inside one.
    send(:fare_closed(fare_event("b", Sample.b.at(5, hour: 12))))
    expect report(:b, "demand/Q").json_at("total") == total
  })
}

fn net_on_day_0(flight: Sample) -> Int { report(flight, "curve").int_at("days.30.on_day.net") }

test "nobody joins a flight over 48 hours after it departs, but its other events are accepted" {
  with_samples([:e, :a, :b], () => {
    deadline = Sample.e.departure() + 48h
    (on_e, on_a) = (booking_at("e", 2, deadline), booking(:a, 1, day: 9))
    for booked in [on_e, on_a] { send(:booking(booked)) }

    for late in [
      Event.booking(booking_at("e", 2, deadline + 1s)),
      change(on_a, :e, deadline + 1s),
    ] {
      refused = post_events([:booking(booking_at("e", 5, deadline - 1h)), late])
      expect refused.status() == 409 and refused.text_at("error") == "after_departure"
      expect net_on_day_0(:e) == 2 and report(:a, "pace").int_at("net") == 1
    }

    at = deadline + 24h
    cancel(Booking { ..on_e, passengers: ["p0"] }, at)
    send(change(Booking { ..on_e, passengers: ["p1"] }, :a, at))
    send(:fare_closed(fare_event("e", at)))
    expect net_on_day_0(:e) == 0
  })
}
