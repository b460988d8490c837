// When a fare counts as closed, and which sales are taken off the demand that went unseen then.
import json
import server/scenarios
import ./scenes { Sample, book, close_on, fare_event, report, send, unseen, with_samples }
import /src/availability { Closure }
import /src/main { TestFlight, put_flight }

with scenarios

fn closures(flight: Sample) -> List<Closure> {
  json.decode<List<Closure>>(report(flight, "demand/Q").json_at("closures"))
}

test "a fare that opens late was closed from the start of sales, until an earlier event arrives" {
  with_samples([:e, :a, :b], () => {
    book(:e, 10, day: 5)
    (midday, opened_at) = (Sample.a.at(5), Sample.a.at(5, hour: 24))
    send(:fare_opened(fare_event("a", opened_at)))
    close_on(:b, day: 5)
    expect unseen(:b) == "10.000" and unseen(:a) == "10.000"
    expect closures(:a) == [Closure { from: Sample.a.departure() - 24h * 30, until: opened_at }]

    send(:fare_closed(fare_event("a", midday)))
    expect closures(:a) == [Closure { from: midday, until: opened_at }]
    expect unseen(:a) == "5.000"
  })
}

test "a fare that's first opened after departure wasn't closed, unless the flight is put back" {
  with_samples([:e, :a, :b], () => {
    (on_sale_at, opened_at) = (Sample.a.departure() - 24h * 30, Sample.a.departure() + 1s)
    send(:fare_opened(fare_event("a", opened_at)))
    expect closures(:a) == []

    put_back = TestFlight { on_sale_at: "{on_sale_at}", departs_at: "{opened_at}" }
    expect put_flight("a", put_back).status() == 200
    expect closures(:a) == [Closure { from: on_sale_at, until: opened_at }]
  })
}

test "sales during a closure are taken off its unseen demand, which stops at zero" {
  (sold, total) = each(
    (4, `{"recorded":4,"unseen":6.000,"estimated":10.000}`),
    (12, `{"recorded":12,"unseen":0.000,"estimated":12.000}`),
  )

  with_samples([:e, :a, :b], () => {
    for flight in [Sample.e, :a] { book(flight, 10, day: 5) }
    close_on(:b, day: 5)
    book(:b, sold, day: 5)

    demand = report(:b, "demand/Q")
    expect demand.json_at("total") == total
    expect demand.int_at("days.25.days_before") == 5
      and demand.text_at("days.25.status") == "filled"
  })
}

test "a sale at the instant that a fare closes or opens isn't taken off" {
  with_samples([:e, :a, :b], () => {
    for flight in [Sample.e, :a] { book(flight, 10, day: 5) }
    close_on(:b, day: 5, from_hour: 6, until_hour: 18)
    for (count, hour) in [(2, 6), (1, 12), (3, 18)] { book(:b, count, 5, hour) }
    total = `{"recorded":6,"unseen":4.000,"estimated":10.000}`
    expect report(:b, "demand/Q").json_at("total") == total

    // Closing it again starts no new closure, so the sale at hour 12 is still inside one.
    send(:fare_closed(fare_event("b", Sample.b.at(5, hour: 12))))
    expect report(:b, "demand/Q").json_at("total") == total
  })
}
