import ./fare_sales { fare, open_peers }
import ./samples { departure }
import ./seat { Movement }

fn estimate_from(
  sales: FareSales,
  peers: [FareSales],
  day: Day,
  min_flights: FlightCount,
  now: Moment,
) -> DayDemand {
  estimate(sales, OpenSales.of(peers, now), day, min_flights)
}

test "a closed day gets its open peers' average, and part of a day gets that part" {
  all_day = estimate_from(fare(0, closed: [(100, 0)]), open_peers(), 2, 1, departure)
  expect all_day.on_day == Demand(0, 2.5)

  six_hours = fare(0, sold: [70], closed: [(64, 60), (50, 0)])
  expect estimate_from(six_hours, open_peers(), 2, 1, departure) == DayDemand {
    days_before: 2,
    status: :filled,
    closed_seconds: 21_600,
    open_flights: 2,
    on_day: Demand(1, 0.625),
  }
}

test "an open day gets nothing, however much its peers sold" {
  day = estimate_from(fare(0, closed: [(100, 72), (48, 0)]), open_peers(), 2, 1, departure)
  expect day.status == :open and day.on_day == Demand(0, 0)
}

test "a peer isn't used if it closed, hasn't finished the day, or went on sale during it" {
  var late_start = fare(0, sold: [50])
  late_start.schedule.on_sale_at = departure - 71h
  peers = [fare(-1, sold: [70], closed: [(50, 49)]), fare(1), late_start]
  day = estimate_from(fare(0, closed: [(100, 0)]), peers, 2, 1, departure)
  expect day.status == :unfilled and day.open_flights == 0
}

test "a closed day isn't filled before it's over, or from too few flights" {
  closed = fare(0, sold: [71], closed: [(70, 0)])
  expect estimate_from(closed, open_peers(), 2, 1, departure - 49h).status == :pending
  expect estimate_from(closed, open_peers(), 2, 3, departure).status == :unfilled
  expect estimate_from(closed, open_peers(), 2, 3, departure).on_day.estimated == 1
}

test "a booking inside a closure is taken off even if it's canceled, but a flight change isn't" {
  var closed = fare(0, sold: [60, 60], closed: [(100, 0)])
  closed.holds[0].removed = Movement { at: departure - 59h }
  closed.holds[1].added.is_change = true
  expect estimate_from(closed, open_peers(), 2, 1, departure).on_day == Demand(2, 1.5)
}

test "sales at the end of a day inside a closure are taken off that day, and no other" {
  closed = fare(0, sold: [48, 48, 48, 48], closed: [(100, 0)])
  unseen =
    [3, 2, 1].map(day => estimate_from(closed, open_peers(), day, 1, departure).on_day.unseen)
  expect unseen == [0.5, 0, 0.5]
}

test "a booking at or after departure is inside no closure" {
  closed = fare(0, sold: [0, -1], closed: [(100, 0)])
  expect estimate_from(closed, open_peers(), 0, 1, departure + 5h).on_day == Demand(2, 0.5)
}
