// What a flight may change when it's sent again.
import server/scenarios
import ./scenes { Sample, booking, cancel, fare_event, forecast_total, send, with_steady_sales }
import /src/main { TestFlight, as_analyst, put_flight, with_server }

with scenarios

test "a fare can be added but not removed" {
  with_server(() => {
    expect put_flight("A").status() == 201
    expect put_flight("A", TestFlight { fares: ["Y", "M", "Q"] }).status() == 200
    expect put_flight("A").status() == 409
  })
}

// B as it was first sent, but departing this much earlier.
fn b_earlier_by(time_earlier: Duration) -> TestFlight {
  TestFlight { ..Sample.b.flight(), departs_at: "{Sample.b.departure() - time_earlier}" }
}

fn resend_b(flight: TestFlight) -> Text {
  reply = put_flight("b", flight)
  if reply.status() == 200 { "200" } else { "{reply.status()} {reply.text_at("error")}" }
}

test "a flight can't be brought forward to over 48 hours before one of its bookings" {
  with_steady_sales(() => {
    at_first = as_analyst().get("/flights/b").body
    for time_earlier in [24h * 14, 60h + 1s] {
      expect resend_b(b_earlier_by(time_earlier)) == "409 after_departure"
      expect as_analyst().get("/flights/b").body == at_first and forecast_total(:c) == "100"
    }

    expect put_flight("b", b_earlier_by(72h)).text_at("message")
      == "a passenger was added more than 48 hours after the new departure"
    expect resend_b(b_earlier_by(60h)) == "200"
  })
}

test "a canceled booking still limits a resend, but a late cancellation or fare event doesn't" {
  with_steady_sales(() => {
    at = Sample.b.departure() + 72h
    cancel(booking(:b, 60, day: 0), at)
    send(:fare_closed(fare_event("b", at)))
    expect resend_b(b_earlier_by(24h * 14)) == "409 after_departure"
    expect resend_b(b_earlier_by(1h)) == "200"
    expect resend_b(b_earlier_by(-24h * 14)) == "200"
  })
}

test "a resend that departs too early is refused for any other reason first" {
  with_steady_sales(() => {
    too_early = b_earlier_by(72h)
    expect resend_b(b_earlier_by(24h * 30)) == "400 bad_request"
    late_sales = TestFlight { ..too_early, on_sale_at: "{Sample.b.at(8)}" }
    for flight in [late_sales, TestFlight { ..late_sales, fares: ["Q"] }] {
      expect resend_b(flight) == "409 before_sales_open"
    }

    refused = put_flight("b", TestFlight { ..too_early, fares: ["Q"] })
    expect refused.status() == 409
      and refused.body == `{"error":"conflict","message":"a fare can't be removed"}`
  })
}
