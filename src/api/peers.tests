// Which flights count as another's peers, when some are resent, called off or flew without
// bookings.
import json
import server/scenarios { kill, set_disk_fault, start }
import ./scenes {
  Sample, add_flights, book, booking, booking_at, cancel, change, close_on, departing, fare_event,
  fields, forecast_total, line_of_c, pace_summary, peers, put_group, report, resend, scene_start,
  send, unseen, with_samples, with_steady_sales,
}
import /src/group { Group }
import /src/main { TestFlight, as_analyst, post_events, put_flight }
import /src/samples { to_new_york }

with scenarios

// The flight then flies with nobody, but is still compared with.
fn book_and_cancel(flight: Sample) {
  booked = booking(flight, 1, day: 9, fare: "Y")
  send(:booking(booked))
  cancel(booked, flight.at(8))
}

fn expect_b(peer_ids: List<Text>, unseen_demand: Str, usual_net: Str, status: Str) {
  for path in ["pace", "demand", "demand/Q"] {
    expect report(:b, path).json_at("compared_with.flights") == json.encode(peer_ids)
  }

  pace = report(:b, "pace")
  expect pace.json_at("usual_net") == usual_net and pace.text_at("status") == status
  expect unseen(:b) == unseen_demand
}

test "a flight is nobody's peer while it's called off, and takes no place in max_flights" {
  with_samples([:e, :a, :b], () => {
    book(:e, 10, day: 5)
    book_and_cancel(:a)
    book(:b, 10, day: 9, fare: "Y")
    close_on(:b, day: 5)
    expect_b(["e", "a"], unseen_demand: "5.000", usual_net: "5.000", status: "ahead")

    resend(:a, called_off: true)
    expect_b(["e"], unseen_demand: "10.000", usual_net: "10.000", status: "on_pace")
    kill()
    start([])
    expect_b(["e"], unseen_demand: "10.000", usual_net: "10.000", status: "on_pace")

    resend(:a)
    expect_b(["e", "a"], unseen_demand: "5.000", usual_net: "5.000", status: "ahead")

    resend(:a, called_off: true)
    put_group("nearest", Group { routes: [to_new_york], max_flights: 1 })
    expect_b(["e"], unseen_demand: "10.000", usual_net: "10.000", status: "on_pace")
  })
}

test "a called-off flight leaves /pace, but keeps its reports and passengers, and takes events" {
  with_samples([:e, :a, :b], () => {
    for flight in [Sample.e, :a, :b] { book_and_cancel(flight) }
    add_flights([:c, :d])
    booked = booking_at("c", 1, scene_start - 2h)
    send(:booking(booked))
    resend(:c, called_off: true)

    page = as_analyst().get("/pace?limit=1")
    expect page.text_at("flights.0.flight") == "d" and page.json_at("next") == "null"
    for path in ["curve", "demand", "pace"] { expect report(:c, path).status() == 200 }
    expect report(:c, "pace").json_at("compared_with.flights") == `["e","a","b"]`

    send(change(booked, to: :d, at: scene_start - 1h))
    book(:c, 1, day: 9)
  })
}

test "passengers who were moved onto a peer count in its pace, but fill no closed day" {
  with_samples([:e, :a, :b], () => {
    for flight in [Sample.e, :a] { book(flight, 10, day: 5) }
    moved = booking(:e, 6, day: 9, fare: "Y")
    send(:booking(moved))
    send(change(moved, to: :a, at: Sample.a.at(5)))
    close_on(:b, day: 5)

    expect_b(["e", "a"], unseen_demand: "10.000", usual_net: "13.000", status: "behind")
    expect report(:a, "demand/Q").int_at("total.recorded") == 16
  })
}

test "flights that flew with no bookings sent aren't compared with, even if they have fare events" {
  with_steady_sales(() => {
    for weeks in 1..=8 {
      expect put_flight("a-{weeks}", departing(Sample.a.departure() - 168h * weeks)).status() == 201
    }

    expect pace_summary(:c) == "on_pace 40 [a,b]"
    expect forecast_total(:c) == "100" and peers(:c, "forecast") == "[a,b]"
    expect line_of_c("/pace", ["status", "usual_net"]) == "on_pace 40"
    expect line_of_c("/forecasts", ["total.forecast"]) == "100"

    send(:fare_closed(fare_event("a-1", Sample.a.at(5) - 168h, fare: "Y")))
    close_on(:b, day: 0, until_hour: 6)
    expect fields(report(:b, "demand"), ["total.unseen", "compared_with.flights"]) == "15 [a]"
  })
}

test "a flight that flew with nobody takes no place in max_flights, until one passenger is added" {
  with_steady_sales(() => {
    add_flights([:e])
    put_group("nearest", Group { routes: [to_new_york], max_flights: 1 })
    expect pace_summary(:a) == "on_pace 100 [b]"
    expect pace_summary(:e) == "behind 100 [a]"
    expect pace_summary(:c, "against=e") == "ahead 0 [e]"

    booked = booking(:e, 1, day: 9)
    send(:booking(booked))
    cancel(booked, Sample.e.at(8))
    expect pace_summary(:a) == "ahead 0 [e]"
  })
}

test "a peer is compared with as it was last saved" {
  with_steady_sales(() => {
    called_off = TestFlight { ..Sample.b.flight(), called_off: true }
    set_disk_fault(:full)
    expect put_flight("b", called_off).status() == 507
    expect peers(:c, "pace") == "[a,b]"
  })
}

test "after a restart, even on a full disk, just the same flights are left out" {
  with_steady_sales(() => {
    add_flights([:e])
    kill()
    set_disk_fault(each(:ok, :full))
    start([])
    expect pace_summary(:c) == "on_pace 40 [a,b]"
  })
}

test "an empty flight counts until it departs, and a flight change brings one back" {
  with_steady_sales(() => {
    add_flights([:e, :d, :f])
    expect peers(:f, "pace") == "[a,b,c,d]"

    send(change(booking(:a, 1, day: 9), to: :e, at: Sample.a.at(8)))
    expect pace_summary(:c) == "ahead 26.333 [e,a,b]"
  })
}

test "a peer that's resent on another route is left out, until it's sent back" {
  with_steady_sales(() => {
    expect put_flight("b", TestFlight { ..Sample.b.flight(), destination: "BOS" }).status() == 200
    expect peers(:c, "pace") == "[a]"
    kill()
    start([])
    expect peers(:c, "pace") == "[a]"

    resend(:b)
    expect peers(:c, "pace") == "[a,b]"
  })
}

test "a refused booking doesn't make a flight a peer, but one made while it was called off does" {
  with_steady_sales(() => {
    add_flights([:e])
    refused =
      post_events([:booking(booking(:e, 10, day: 9)), :booking(booking(:e, 1, day: 9, fare: "M"))])

    expect refused.status() == 409 and refused.text_at("error") == "unknown_fare"
    expect peers(:c, "pace") == "[a,b]"

    resend(:e, called_off: true)
    book(:e, 10, day: 9)
    kill()
    start([])
    expect peers(:c, "pace") == "[a,b]"

    resend(:e)
    expect pace_summary(:c) == "ahead 30 [e,a,b]"
  })
}
