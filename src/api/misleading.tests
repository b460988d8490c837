// The owner's cases of reports that could mislead without warning.
import server/scenarios { anonymous, kill, set_disk_fault, start }
import ./scenes {
  Sample, add_flights, book, booking, cancel, change, close_on, departing, fare_event, fields,
  forecast_total, line_of_c, pace_summary, peers, put_group, put_holiday, report, send,
  with_steady_sales,
}
import /src/group { Group }
import /src/main { TestFlight, as_analyst, as_feed, put_flight }
import /src/samples { to_boston, to_new_york }

with scenarios

test "flights that flew with no bookings sent aren't compared with, even if they have fare events" {
  with_steady_sales(() => {
    for weeks in 1..=8 {
      expect put_flight("a-{weeks}", departing(Sample.a.departure() - 168h * weeks)).status() == 201
    }

    expect pace_summary(:c) == "on_pace 40 [a,b]"
    expect forecast_total(:c) == "100" and peers(:c, "forecast") == "[a,b]"
    expect line_of_c("/pace", ["status", "usual_net"]) == "on_pace 40"
    expect line_of_c("/forecasts", ["total.forecast"]) == "100"

    send(:fare_closed(fare_event("a-1", Sample.a.at(5) - 168h, fare: "Y")))
    close_on(:b, day: 0, until_hour: 6)
    expect fields(report(:b, "demand"), ["total.unseen", "compared_with.flights"]) == "15 [a]"
  })
}

test "a flight that flew with nobody takes no place in max_flights, until one passenger is added" {
  with_steady_sales(() => {
    add_flights([:e])
    put_group("nearest", Group { routes: [to_new_york], max_flights: 1 })
    expect pace_summary(:a) == "on_pace 100 [b]"
    expect pace_summary(:e) == "behind 100 [a]"
    expect pace_summary(:c, "against=e") == "ahead 0 [e]"

    booked = booking(:e, 1, day: 9)
    send(:booking(booked))
    cancel(booked, Sample.e.at(8))
    expect pace_summary(:a) == "ahead 0 [e]"
  })
}

test "a peer is compared with as it was last saved" {
  with_steady_sales(() => {
    called_off = TestFlight { ..Sample.b.flight(), called_off: true }
    set_disk_fault(:full)
    expect put_flight("b", called_off).status() == 507
    expect peers(:c, "pace") == "[a,b]"
  })
}

test "after a restart, even on a full disk, just the same flights are left out" {
  with_steady_sales(() => {
    add_flights([:e])
    kill()
    set_disk_fault(each(:ok, :full))
    start([])
    expect pace_summary(:c) == "on_pace 40 [a,b]"
  })
}

test "an empty flight counts until it departs, and a flight change brings one back" {
  with_steady_sales(() => {
    add_flights([:e, :d, :f])
    expect peers(:f, "pace") == "[a,b,c,d]"

    send(change(booking(:a, 1, day: 9), to: :e, at: Sample.a.at(8)))
    expect pace_summary(:c) == "ahead 26.333 [e,a,b]"
  })
}

test "the list of forecasts says when one had nothing to go by" {
  with_steady_sales(() => {
    expect line_of_c("/forecasts", ["total.forecast", "unfilled_days"]) == "100 0"

    put_holiday("fair", :c)
    expect line_of_c("/forecasts", ["total.forecast", "unfilled_days"]) == "40 8"
    expect fields(report(:c, "forecast"), ["fares.0.unfilled_days", "fares.1.unfilled_days"])
      == "4 4"
  })
}

// B as it was first sent, but departing this much earlier.
fn b_earlier_by(time_earlier: Duration) -> TestFlight {
  TestFlight { ..Sample.b.flight(), departs_at: "{Sample.b.departure() - time_earlier}" }
}

fn resend_b(flight: TestFlight) -> Text {
  reply = put_flight("b", flight)
  if reply.status() == 200 { "200" } else { "{reply.status()} {reply.text_at("error")}" }
}

test "a flight can't be brought forward to over 48 hours before one of its bookings" {
  with_steady_sales(() => {
    at_first = as_analyst().get("/flights/b").body
    for time_earlier in [24h * 14, 60h + 1s] {
      expect resend_b(b_earlier_by(time_earlier)) == "409 after_departure"
      expect as_analyst().get("/flights/b").body == at_first and forecast_total(:c) == "100"
    }

    expect resend_b(b_earlier_by(60h)) == "200"
  })
}

test "a canceled booking still limits a resend, but a late cancellation or fare event doesn't" {
  with_steady_sales(() => {
    at = Sample.b.departure() + 72h
    cancel(booking(:b, 60, day: 0), at)
    send(:fare_closed(fare_event("b", at)))
    expect resend_b(b_earlier_by(24h * 14)) == "409 after_departure"
    expect resend_b(b_earlier_by(1h)) == "200"
    expect resend_b(b_earlier_by(-24h * 14)) == "200"
  })
}

test "a resend that departs too early is refused for any other reason first" {
  with_steady_sales(() => {
    too_early = b_earlier_by(72h)
    expect resend_b(b_earlier_by(24h * 30)) == "400 bad_request"
    late_sales = TestFlight { ..too_early, on_sale_at: "{Sample.b.at(8)}" }
    for flight in [late_sales, TestFlight { ..late_sales, fares: ["Q"] }] {
      expect resend_b(flight) == "409 before_sales_open"
    }

    refused = put_flight("b", TestFlight { ..too_early, fares: ["Q"] })
    expect refused.status() == 409
      and refused.body == `{"error":"conflict","message":"a fare can't be removed"}`
  })
}

test "a name that a route doesn't take is refused, after the caller and before the flight" {
  with_steady_sales(() => {
    for (path, stray) in [
      ("/flights/c/pace?agianst=a", "agianst"),
      ("/flights/c/curve?Fare=Q", "Fare"),
      ("/flights/c/demand?grup=", "grup"),
      ("/flights/c/demand/Q?x", "x"),
      ("/flights/c/forecast/Q?x=1", "x"),
      ("/flights/nowhere/forecast?x=1", "x"),
      ("/flights/a,b/forecast?x=1", "x"),
      ("/flights/c/forecast/M?group=nowhere&x=1", "x"),
      ("/pace?against=a", "against"),
      ("/forecasts?status=ahead", "status"),
    ] {
      refused = as_analyst().get(path)
      expect refused.status() == 400 and refused.text_at("field") == stray
      expect as_feed().get(path).status() == 403 and anonymous().get(path).status() == 401
    }

    nameless = as_analyst().get("/pace?=1")
    expect nameless.status() == 400 and not nameless.body.contains(`"field"`)

    for path in ["/pace?", "/pace?group=&limit=5&", "/pace?%6cimit=5", "/healthz?x=1"] {
      expect as_analyst().get(path).status() == 200
    }
  })
}

// C's group and figures, as each list shows them.
fn lines_of_c(query: Str = "") -> (Text, Text) {
  (
    line_of_c("/pace?{query}", ["group", "status", "usual_net"]),
    line_of_c("/forecasts?{query}", ["group", "total.forecast"]),
  )
}

test "both lists say which group each flight used" {
  with_steady_sales(() => {
    expect lines_of_c() == ("null on_pace 40", "null 100")
    put_group("atlantic", Group { routes: [to_new_york] })
    expect lines_of_c() == ("atlantic on_pace 40", "atlantic 100")

    add_flights([:w])
    book(:w, 160, day: 9)
    put_group("Trial", Group { routes: [to_new_york, to_boston] })
    expect lines_of_c() == ("Trial behind 80", "Trial 64")
    expect lines_of_c("group=atlantic") == ("atlantic on_pace 40", "atlantic 100")
  })
}
