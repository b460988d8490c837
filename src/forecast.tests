import ./demand { fare, open_peers }
import ./samples { departure }
import ./seat { Movement }

// What's usual is 0.5 on days 3, 1 and 0, 2.5 on day 2, and 0 on days 9 to 4.
fn with_peers(sales: FareSales, min_flights: Int = 1) -> Fare {
  Fare { name: "Q", sales, usual: Usual.of(open_peers(), min_flights, departure) }
}

test "strength covers all of a flight's fares, on the days that are over" {
  fares = [with_peers(fare(0, sold: [60, 60, 60, 47])), with_peers(fare(0, sold: [100]))]
  expect strength_of(fares, departure - 300h) == 1
  expect strength_of(fares, departure - 48h - 1us) == 1  // 21 / 21
  expect strength_of(fares, departure - 48h) == 0.923    // 24 / 26
  expect strength_of(fares, departure) == 0.893          // 25 / 28
}

test "a day adds nothing to strength if the fare closed, wasn't on sale throughout or has no usual" {
  closed = fare(0, sold: [70, 70, 70], closed: [(50, 49)])
  expect strength_of([with_peers(closed)], departure) == 0.93  // 20 / 21.5

  var late_start = fare(0, sold: [70, 70, 70])
  late_start.schedule.on_sale_at = departure - 71h
  expect strength_of([with_peers(late_start)], departure) == 0.952  // 20 / 21
  expect strength_of([with_peers(fare(0, sold: [70]), min_flights: 3)], departure) == 1
}

test "a canceled booking adds to strength, but a flight change doesn't" {
  var sales = fare(0, sold: [100, 100])
  sales.holds[0].removed = Movement { at: departure - 99h }
  sales.holds[1].added.is_change = true
  expect strength_of([with_peers(sales)], departure - 96h) == 1.05
}

test "a strength that's halfway between thousandths is rounded up" {
  usual = Usual.of([fare(-1, sold: List.filled(60, 5))], 1, departure)
  expect strength_of([Fare { name: "Q", sales: fare(0, sold: [5]), usual }], departure) == 0.263
}
