import ./fare_sales { fare, open_peers }
import ./samples { departure }
import ./seat { Movement }

// What's usual is 0.5 on days 3, 1 and 0, 2.5 on day 2, and 0 on days 9 to 4.
fn with_peers(sales: FareSales, min_flights: Int = 1) -> Fare {
  Fare { name: "Q", sales, usual: Usual.of(open_peers(), min_flights, departure) }
}

test "strength covers all of a flight's fares, on the days that are over" {
  fares = [with_peers(fare(0, sold: [60, 60, 60, 47])), with_peers(fare(0, sold: [100]))]
  expect strength_of(fares, departure - 300h) == 1
  expect strength_of(fares, departure - 48h - 1us) == 1  // 21 / 21
  expect strength_of(fares, departure - 48h) == 0.923    // 24 / 26
  expect strength_of(fares, departure) == 0.893          // 25 / 28
}

test "a day adds nothing to strength if the fare closed, wasn't on sale throughout or has no usual" {
  closed = fare(0, sold: [70, 70, 70], closed: [(50, 49)])
  expect strength_of([with_peers(closed)], departure) == 0.93  // 20 / 21.5

  var late_start = fare(0, sold: [70, 70, 70])
  late_start.schedule.on_sale_at = departure - 71h
  expect strength_of([with_peers(late_start)], departure) == 0.952  // 20 / 21
  expect strength_of([with_peers(fare(0, sold: [70]), min_flights: 3)], departure) == 1
}

test "a canceled booking adds to strength, but a flight change doesn't" {
  var sales = fare(0, sold: [100, 100])
  sales.holds[0].removed = Movement { at: departure - 99h }
  sales.holds[1].added.is_change = true
  expect strength_of([with_peers(sales)], departure - 96h) == 1.05
}

test "a strength that's halfway between thousandths is rounded up" {
  usual = Usual.of([fare(-1, sold: List.filled(60, 5))], 1, departure)
  expect strength_of([Fare { name: "Q", sales: fare(0, sold: [5]), usual }], departure) == 0.263
}

// Day 2 of a flight that's twice as strong as its peers, so the whole day's demand is 5.
fn day_2(sales: FareSales, now: Moment, is_called_off: Bool = false) -> Figures {
  forecast_day(with_peers(sales), 2, 2, is_called_off, now).0
}

test "today's closed time so far is unseen, and the rest is to come though the fare is closed" {
  closed = fare(0, sold: [70], closed: [(66, 60)])
  expect day_2(closed, departure - 60h) == Figures(1, 1.25, 2.5)
  expect day_2(closed, departure - 60h).forecast == 4.75
  expect day_2(closed, departure - 60h, is_called_off: true) == Figures(1, 1.25, 0)
  expect day_2(closed, departure - 48h) == Figures(1, 1.25, 0)
}

test "sales inside a closure come off the unseen part alone, which stops at zero" {
  expect day_2(fare(0, sold: [66, 63], closed: [(66, 60)]), departure - 60h)
    == Figures(2, 0.25, 2.5)
  expect day_2(fare(0, sold: [64, 63], closed: [(66, 60)]), departure - 60h) == Figures(2, 0, 2.5)
}

test "nothing is to come from before the start of sales" {
  var late_start = fare(0)
  late_start.schedule.on_sale_at = departure - 54h
  expect day_2(late_start, departure - 100h) == Figures(0, 0, 1.25)
  expect day_2(late_start, departure - 51h) == Figures(0, 0, 0.625)
}

test "a product is rounded once, and halves go up" {
  expect demand_during(12h.micros(), 0.001, 1) == 0.001
  expect demand_during(12h.micros(), 0.001, 0.999) == 0
}

test "a day without a usual figure is unfilled just if it has closed time or time to come" {
  fares = [with_peers(fare(0, sold: [70], closed: [(100, 99)]), min_flights: 3)]
  expect build(fares, false, departure - 48h).total == Figures(1, 0, 0)
  expect build(fares, false, departure - 48h).fares[0].unfilled_days == 3
  expect build(fares, true, departure - 48h).fares[0].unfilled_days == 1

  // Its sales begin at the end of day 10, so that day has no time to come.
  expect build(
    [with_peers(fare(0), min_flights: 3)],
    false,
    departure - 300h,
  ).fares[0].unfilled_days == 10
}

test "a forecast has every day of sale, and sums its days and its fares" {
  fares = [with_peers(fare(0, sold: [100, 100], closed: [(96, 72)])), with_peers(fare(0))]
  built = build(fares, false, departure - 72h)
  expect built.strength == 1.073  // 22 / 20.5
  expect built.fares[0].days.map(point => point.days_before) == [10, 9, 8, 7, 6, 5, 4, 3, 2, 1, 0]
  expect built.fares[0].days[8].to_date == Figures(2, 0.537, 2.683)
  expect built.total == Figures(2, 0.537, 7.514)
}
