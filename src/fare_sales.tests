// The tests of demand and forecasts share these helpers.
import ./samples { departure }
import ./seat { Movement }

// Times are in hours before the flight's own departure. Day 2 runs from 72 hours to 48.
pub fn fare(weeks_later: Int, sold: [Int] = [], closed: [(Int, Int)] = []) -> FareSales {
  departs_at = departure + 168h * weeks_later
  FareSales {
    schedule: samples.flight(departs_at).schedule,
    holds: sold.map(hours => Hold { fare: "Q", added: Movement { at: departs_at - 1h * hours } }),
    closures: closed.map(((from, until)) => Closure {
      from: departs_at - 1h * from,
      until: departs_at - 1h * until,
    }),
  }
}

// These sold 3 and 2 on day 2.
pub fn open_peers() -> List<FareSales> {
  [fare(-1, sold: [72, 71, 60, 48, 47]), fare(-2, sold: [50, 50, 5])]
}
