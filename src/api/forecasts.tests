// The owner's cases of forecasts. Figures are written as recorded, unseen, to come and forecast.
import server/scenarios
import ./scenes {
  Sample, add_flights, book, booking, booking_at, cancel, change, close_on, departing, fare_event,
  fields, figures, peers, put_group, report, resend, send, with_samples, with_steady_sales,
  with_strong_c,
}
import /src/event { Booking }
import /src/group { Group }
import /src/main { TestFlight, put_flight }
import /src/samples { to_new_york }

with scenarios

fn expect_forecast(flight: Sample, strength: Str, total: Str) {
  reply = report(flight, "forecast")
  expect reply.json_at("strength") == strength and figures(reply) == total
}

test "a flight that has sold half as much again as usual is forecast to go on doing so" {
  with_strong_c(() => {
    expect report(:c, "forecast").body
      == `{"flight":"c","strength":1.500,`
        + `"total":{"recorded":40,"unseen":15.000,"to_come":9.000,"forecast":64.000},"fares":[`
        + `{"fare":"Y","total":{"recorded":0,"unseen":0.000,"to_come":9.000,"forecast":9.000},`
        + `"unfilled_days":0},`
        + `{"fare":"Q","total":{"recorded":40,"unseen":15.000,"to_come":0.000,"forecast":55.000},`
        + `"unfilled_days":0}],"compared_with":{"group":null,"holidays":[],"flights":["a","b"]}}`

    for (fare, total) in [("Y", "0, 0, 9, 9"), ("Q", "40, 15, 0, 55")] {
      reply = report(:c, "forecast/{fare}")
      expect reply.text_at("flight") == "c" and reply.text_at("fare") == fare
      expect reply.json_at("strength") == "1.500" and figures(reply) == total
      expect reply.int_at("days.size") == 31 and reply.int_at("unfilled_days") == 0
    }

    cheap = report(:c, "forecast/Q")
    expect cheap.int_at("days.0.days_before") == 30 and cheap.json_at("days.0.usual") == "null"
    expect cheap.json_at("days.25")
      == `{"days_before":5,"usual":10.000,`
        + `"on_day":{"recorded":0,"unseen":15.000,"to_come":0.000,"forecast":15.000},`
        + `"to_date":{"recorded":40,"unseen":15.000,"to_come":0.000,"forecast":55.000}}`
    expect report(:c, "demand").json_at("total.unseen") == "10.000"
  })
}

test "cancellations, sales in a closure and flight changes leave a flight's strength alone" {
  with_strong_c(() => {
    cancel(booking(:c, 10, day: 9), Sample.c.at(8))
    book(:c, 4, day: 5)

    expect put_flight("boston", TestFlight { destination: "BOS" }).status() == 201
    moved = booking_at("boston", 6, Sample.c.at(9), fare: "Y")
    send(:booking(moved))
    send(change(moved, to: :c, at: moved.at, fare: "Y"))

    expect report(:c, "forecast").json_at("strength") == "1.500"
    expect figures(report(:c, "forecast/Q")) == "44, 11, 0, 55"
    expect figures(report(:c, "forecast/Y")) == "6, 0, 9, 15"
  })
}

test "a fare that closed today has unseen demand until now, and demand to come after" {
  with_strong_c(() => {
    for flight in [Sample.a, :b] { book(flight, 8, day: 3, fare: "Y") }
    send(:fare_closed(fare_event("c", Sample.c.at(3, hour: 6), fare: "Y")))

    dear = report(:c, "forecast/Y")
    expect dear.json_at("strength") == "1.500" and figures(dear) == "0, 3, 15, 18"
    expect dear.int_at("days.27.days_before") == 3
      and figures(dear, "days.27.on_day") == "0, 3, 6, 9"
  })
}

test "a forecast goes by the nearest flights that have flown, and a called-off one has none to come" {
  with_strong_c(() => {
    add_flights([:d])
    put_group("route", Group { routes: [to_new_york], max_flights: 1 })
    expect peers(:d, "pace") == "[c]"
      and peers(:d, "forecast") == "[b]"
      and peers(:d, "forecast/Q") == "[b]"
    expect_forecast(:d, "1.000", "0, 0, 38, 38")

    resend(:b, called_off: true)
    expect peers(:d, "forecast") == "[a]"
    expect_forecast(:d, "1.000", "0, 0, 34, 34")

    resend(:d, called_off: true)
    expect_forecast(:d, "1.000", "0, 0, 0, 0")
  })
}

test "with too few flights to go by, a forecast is what's recorded, and says which days it lacks" {
  with_strong_c(() => {
    put_group("route", Group { routes: [to_new_york], min_flights: 3 })
    expect_forecast(:c, "1.000", "40, 0, 0, 40")
    for (fare, unfilled_days) in [("Y", 4), ("Q", 5)] {
      reply = report(:c, "forecast/{fare}")
      expect reply.int_at("unfilled_days") == unfilled_days
      for index in 0..31 { expect reply.json_at("days.{index}.usual") == "null" }
    }
  })
}

test "a departed flight's unseen demand is scaled by its rounded strength" {
  with_strong_c(() => {
    close_on(:a, day: 1, from_hour: 12, fare: "Y")
    expect peers(:a, "forecast") == "[b]"
    expect_forecast(:a, "0.923", "34, 2.769, 0, 36.769")
  })
}

test "a flight that has sold nothing yet, or isn't on sale yet, is forecast to sell as usual" {
  with_strong_c(() => {
    add_flights([:d, :g])
    for flight in [Sample.d, :g] { expect_forecast(flight, "1.000", "0, 0, 36, 36") }
  })
}

test "a forecast is refused for an unknown flight, fare or group, or a group without the flight" {
  with_strong_c(() => {
    put_group("route", Group { routes: [to_new_york], weekdays: [:sun] })
    expect report(:c, "forecast/M").status() == 404
    for path in ["forecast", "forecast/Q"] {
      expect report(:d, path).status() == 404
      expect report(:c, "{path}?group=nowhere").status() == 404
      expect report(:c, "{path}?group=route").text_at("error") == "not_in_group"
    }
  })
}

test "a peer's first opening closes its fare if it's at departure, but not if it's a second later" {
  (lateness, closures, total) = each((1s, 0, "40, 15, 9, 64"), (0s, 1, "40, 12, 9, 61"))
  with_strong_c(() => {
    send(:fare_opened(fare_event("b", Sample.b.departure() + lateness)))
    expect report(:b, "demand/Q").int_at("closures.size") == closures
    expect_forecast(:c, "1.500", total)
  })
}

test "half a thousandth is rounded up in a forecast's usual sales, but to even in a pace" {
  with_steady_sales(() => {
    for weeks in 1..=14 {
      id = "a-{weeks}"
      expect put_flight(id, departing(Sample.a.departure() - 168h * weeks)).status() == 201
      count = if weeks == 1 { 41 } else { 40 }
      send(:booking(booking_at(id, count, Sample.a.at(9) - 168h * weeks)))
    }

    expect fields(report(:c, "pace"), ["flights_compared", "usual_net"]) == "16 40.062"
    expect fields(report(:c, "forecast/Q"), ["days.21.days_before", "days.21.usual"]) == "9 40.063"
  })
}

test "a forecast starts from a rounded average, so its unseen demand can differ from an estimate's" {
  with_steady_sales(() => {
    add_flights([:e])
    book(:e, 40, day: 9)
    book(:e, 2, day: 5)
    close_on(:c, day: 5, until_hour: 12)
    expect report(:c, "demand").json_at("total.unseen") == "0.333"
    expect_forecast(:c, "1.000", "40, 0.334, 40, 80.334")
  })
}

test "passengers who leave and come back are recorded twice, but change neither pace nor strength" {
  with_steady_sales(() => {
    add_flights([:z])
    booked = booking(:c, 40, day: 9)
    send(change(booked, to: :z, at: Sample.c.at(6)))
    send(change(Booking { ..booked, flight: "z" }, to: :c, at: Sample.c.at(6) + 1h))

    expect report(:c, "curve").int_at("days.size") == 28
    expect report(:c, "curve").json_at("days.27.to_date")
      == `{"additions":80,"cancellations":40,"net":40,"moved_in":40,"moved_out":40}`
    expect report(:c, "pace").text_at("status") == "on_pace"
    expect_forecast(:c, "1.000", "80, 0, 60, 140")
  })
}
