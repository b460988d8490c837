// The owner's cases of forecasts. Figures are written as recorded, unseen, to come and forecast.
import server/scenarios { Reply }
import /src/event { Booking, Cancellation, Event, FareEvent, FlightChange }
import /src/flight { Name }
import /src/main { TestFlight, as_analyst, as_manager, post_events, put_flight, with_server }

with scenarios

// One route's weekly flights. When a scene starts, C is halfway through its day 3.
table Weekly | weeks_after_c: Int {
  a          | -2
  b          | -1
  c          | 0
  d          | 1
  e          | 5
}

const scene_start = Moment.from_seconds(1_803_891_600)

fn Weekly.departure(self) -> Moment { scene_start + 84h + 168h * @weeks_after_c }

// The time that's this many hours into one of the flight's days.
fn Weekly.at(self, day: Int, hour: Int = 12) -> Moment {
  @departure() - 24h * (day + 1) + 1h * hour
}

fn Weekly.put(self, called_off: Bool = false) {
  reply = put_flight(@name, TestFlight {
    on_sale_at: "{@departure() - 24h * 30}",
    departs_at: "{@departure()}",
    called_off,
  })

  expect reply.status() is 200 | 201
}

fn send(event: Event) { expect post_events([event]).int_at("recorded") == 1 }

fn party(count: Int) -> List<Name> { List.filled_by(count, i => Name("p{i}")) }

fn book(flight: Weekly, count: Int, fare: Str, day: Int, hour: Int = 12) {
  id = "{flight.name}-{fare}-{day}"
  at = flight.at(day, hour)
  send(:booking(Booking {
    id,
    at,
    booking: id,
    passengers: party(count),
    flight: flight.name,
    fare,
  }))
}

fn fare_event(flight: Weekly, fare: Str, at: Moment) -> FareEvent {
  FareEvent { id: "{flight.name}-{fare}-at-{at.micros()}", at, flight: flight.name, fare }
}

fn with_three_flights(scene: fn()) {
  with_server(() => {
    for flight in [Weekly.a, :b, :c] { flight.put() }
    for (flight, on_day_5) in [(Weekly.a, 8), (Weekly.b, 12)] {
      book(flight, 20, "Q", day: 9)
      book(flight, on_day_5, "Q", day: 5)
      book(flight, 6, "Y", day: 1, hour: 6)
    }

    book(:c, 40, "Q", day: 9)
    send(:fare_closed(fare_event(:c, "Q", Weekly.c.at(5, hour: 0))))
    send(:fare_opened(fare_event(:c, "Q", Weekly.c.at(5, hour: 24))))
    scene()
  })
}

fn put_group(setting: Str) {
  group = `{"routes":[{"origin":"LHR","destination":"JFK"}],` + setting + "}"
  expect as_manager().put("/groups/route", group).status() == 201
}

fn report(flight: Weekly, path: Str = "forecast") -> Reply {
  as_analyst().get("/flights/{flight.name}/{path}")
}

fn figures(reply: Reply, path: Str = "total") -> Text {
  parts = ["recorded", "unseen", "to_come", "forecast"].map(part => reply.json_at("{path}.{part}"))
  parts.map(part => "{part.trim_suffix(".000")}").join(", ")
}

fn expect_forecast(flight: Weekly, strength: Str, total: Str) {
  reply = report(flight)
  expect reply.json_at("strength") == strength and figures(reply) == total
}

fn peers(flight: Weekly, path: Str = "forecast") -> Text {
  report(flight, path).json_at("compared_with.flights")
}

test "a flight that has sold half as much again as usual is forecast to go on doing so" {
  with_three_flights(() => {
    expect report(:c).body
      == `{"flight":"c","strength":1.500,`
        + `"total":{"recorded":40,"unseen":15.000,"to_come":9.000,"forecast":64.000},"fares":[`
        + `{"fare":"Y","total":{"recorded":0,"unseen":0.000,"to_come":9.000,"forecast":9.000},`
        + `"unfilled_days":0},`
        + `{"fare":"Q","total":{"recorded":40,"unseen":15.000,"to_come":0.000,"forecast":55.000},`
        + `"unfilled_days":0}],"compared_with":{"group":null,"holidays":[],"flights":["a","b"]}}`

    for (fare, total) in [("Y", "0, 0, 9, 9"), ("Q", "40, 15, 0, 55")] {
      reply = report(:c, "forecast/{fare}")
      expect reply.text_at("flight") == "c" and reply.text_at("fare") == fare
      expect reply.json_at("strength") == "1.500" and figures(reply) == total
      expect reply.int_at("days.size") == 31 and reply.int_at("unfilled_days") == 0
    }

    cheap = report(:c, "forecast/Q")
    expect cheap.int_at("days.0.days_before") == 30 and cheap.json_at("days.0.usual") == "null"
    expect cheap.json_at("days.25")
      == `{"days_before":5,"usual":10.000,`
        + `"on_day":{"recorded":0,"unseen":15.000,"to_come":0.000,"forecast":15.000},`
        + `"to_date":{"recorded":40,"unseen":15.000,"to_come":0.000,"forecast":55.000}}`
    expect report(:c, "demand").json_at("total.unseen") == "10.000"
  })
}

test "cancellations, sales in a closure and flight changes leave a flight's strength alone" {
  with_three_flights(() => {
    send(:cancellation(Cancellation {
      id: "left",
      at: Weekly.c.at(8),
      booking: "c-Q-9",
      passengers: party(10),
      flight: "c",
    }))

    book(:c, 4, "Q", day: 5)

    expect put_flight("boston", TestFlight { destination: "BOS" }).status() == 201
    (at, booking, passengers) = (Weekly.c.at(9), Name("moved"), party(6))
    send(:booking(Booking { id: "first", at, booking, passengers, flight: "boston", fare: "Y" }))
    send(:flight_change(FlightChange {
      id: "then",
      at,
      booking,
      passengers,
      from: "boston",
      to: "c",
      fare: "Y",
    }))

    expect report(:c).json_at("strength") == "1.500"
    expect figures(report(:c, "forecast/Q")) == "44, 11, 0, 55"
    expect figures(report(:c, "forecast/Y")) == "6, 0, 9, 15"
  })
}

test "a fare that closed today has unseen demand until now, and demand to come after" {
  with_three_flights(() => {
    for flight in [Weekly.a, :b] { book(flight, 8, "Y", day: 3) }
    send(:fare_closed(fare_event(:c, "Y", Weekly.c.at(3, hour: 6))))

    dear = report(:c, "forecast/Y")
    expect dear.json_at("strength") == "1.500" and figures(dear) == "0, 3, 15, 18"
    expect dear.int_at("days.27.days_before") == 3
      and figures(dear, "days.27.on_day") == "0, 3, 6, 9"
  })
}

test "a forecast goes by the nearest flights that have flown, and a called-off one has none to come" {
  with_three_flights(() => {
    Weekly.d.put()
    put_group(`"max_flights":1`)
    expect peers(:d, "pace") == `["c"]`
      and peers(:d) == `["b"]`
      and peers(:d, "forecast/Q") == `["b"]`
    expect_forecast(:d, "1.000", "0, 0, 38, 38")

    Weekly.b.put(called_off: true)
    expect peers(:d) == `["a"]`
    expect_forecast(:d, "1.000", "0, 0, 34, 34")

    Weekly.d.put(called_off: true)
    expect_forecast(:d, "1.000", "0, 0, 0, 0")
  })
}

test "with too few flights to go by, a forecast is what's recorded, and says which days it lacks" {
  with_three_flights(() => {
    put_group(`"min_flights":3`)
    expect_forecast(:c, "1.000", "40, 0, 0, 40")
    for (fare, unfilled_days) in [("Y", 4), ("Q", 5)] {
      reply = report(:c, "forecast/{fare}")
      expect reply.int_at("unfilled_days") == unfilled_days
      for index in 0..31 { expect reply.json_at("days.{index}.usual") == "null" }
    }
  })
}

test "a departed flight's unseen demand is scaled by its rounded strength" {
  with_three_flights(() => {
    send(:fare_closed(fare_event(:a, "Y", Weekly.a.at(1, hour: 12))))
    send(:fare_opened(fare_event(:a, "Y", Weekly.a.at(1, hour: 24))))
    expect peers(:a) == `["b"]`
    expect_forecast(:a, "0.923", "34, 2.769, 0, 36.769")
  })
}

test "a flight that has sold nothing yet, or isn't on sale yet, is forecast to sell as usual" {
  with_three_flights(() => {
    for flight in [Weekly.d, :e] { flight.put() }
    for flight in [Weekly.d, :e] { expect_forecast(flight, "1.000", "0, 0, 36, 36") }
  })
}

test "the flights on sale are listed with their forecasts, in the same pages as their paces" {
  with_three_flights(() => {
    for flight in [Weekly.d, :e] { flight.put() }
    first = as_analyst().get("/forecasts?limit=1")
    expect first.json_at("flights")
      == `[{"flight":"c","departs_at":"2027-03-04T21:00:00.000Z","group":null,"strength":1.500,`
        + `"total":{"recorded":40,"unseen":15.000,"to_come":9.000,"forecast":64.000},"unfilled_days":0}]`
    expect first.text_at("next") == as_analyst().get("/pace?limit=1").text_at("next")

    second = as_analyst().get("/forecasts?limit=1&from={first.text_at("next")}")
    expect second.text_at("flights.0.flight") == "d"
      and figures(second, "flights.0.total") == "0, 0, 36, 36"
    expect second.json_at("next") == "null"

    expect as_analyst().get("/forecasts?group=nowhere").status() == 404
    expect as_analyst().get("/forecasts?limit=1&from=nonsense").body == first.body
    for query in ["limit=0", "limit=51"] {
      expect as_analyst().get("/forecasts?{query}").status() == 400
    }
  })
}

test "flights on one page that have the same peers each go by their own fares and min_flights" {
  with_three_flights(() => {
    departs_at = Weekly.d.departure()
    only_y = TestFlight { departs_at: "{departs_at}", fares: ["Y"] }
    expect put_flight("only-y", only_y).status() == 201
    expect put_flight("later", TestFlight { departs_at: "{departs_at + 1h}" }).status() == 201

    // The first group by name has A, B, C and only-y. The other has the later flight too.
    early = `{"routes":[{"origin":"LHR","destination":"JFK"}],"hours":[21]}`
    expect as_manager().put("/groups/early", early).status() == 201
    put_group(`"min_flights":3`)

    page = as_analyst().get("/forecasts")
    for index, total in ["40, 15, 9, 64", "0, 0, 6, 6", "0, 0, 0, 0"] {
      id = page.text_at("flights.{index}.flight")
      expect as_analyst().get("/flights/{id}/forecast").json_at("compared_with.flights")
        == `["a","b"]`
      expect figures(page, "flights.{index}.total") == total
    }
  })
}

test "a forecast is refused for an unknown flight, fare or group, or a group without the flight" {
  with_three_flights(() => {
    put_group(`"weekdays":["sun"]`)
    expect report(:c, "forecast/M").status() == 404
    for path in ["forecast", "forecast/Q"] {
      expect report(:d, path).status() == 404
      expect report(:c, "{path}?group=nowhere").status() == 404
      expect report(:c, "{path}?group=route").text_at("error") == "not_in_group"
    }
  })
}

test "a peer's first opening closes its fare if it's at departure, but not if it's a second later" {
  (lateness, closures, total) = each((1s, 0, "40, 15, 9, 64"), (0s, 1, "40, 12, 9, 61"))
  with_three_flights(() => {
    send(:fare_opened(fare_event(:b, "Q", Weekly.b.departure() + lateness)))
    expect report(:b, "demand/Q").int_at("closures.size") == closures
    expect_forecast(:c, "1.500", total)
  })
}
