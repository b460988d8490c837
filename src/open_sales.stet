// What a flight's peers sold in one fare on each day, counting just those on which it was open all
// of that day. Estimates and forecasts both take their averages from this.
import ./fare_sales { FareSales, booked_on, open_days, sold_while_open, stayed_open }
import ./schedule { day_count }

// `sold` and `flights` are by day, and say what those peers sold and how many they are.
pub type OpenSales {
  pub readonly peers: [FareSales],
  pub readonly now: Moment,
  pub readonly sold: List<Int>,
  pub readonly flights: List<Int>,
} where sold.size == day_count and flights.size == day_count
  claim every day in 0..day_count {
    @sold[day] == sold_while_open(@peers, day, @now)
      and @sold[day] >= 0
      and @flights[day] == @peers.count(peer => stayed_open(peer, day, @now))
  }

pub fn OpenSales.of(peers: [FareSales], now: Moment) -> OpenSales {
  var sold = List.filled(day_count, 0), flights = List.filled(day_count, 0)
  for done, peer in peers {
    invariant sold.size == day_count and flights.size == day_count
    invariant every day in 0..day_count {
      sold[day] == sold_while_open(peers[..done], day, now)
        and sold[day] >= 0
        and flights[day] == peers[..done].count(earlier => stayed_open(earlier, day, now))
    }

    is_open = open_days(peer, now)
    count_flight(edit flights, is_open)
    count_bookings(edit sold, peer, is_open)
  }

  OpenSales { peers, now, sold, flights }
}

fn count_flight(edit flights: [Int], is_open: [Bool]) {
  require is_open.size <= flights.size
  claim every day, count in flights {
    count == (old flights)[day] + if is_open.get(day) == true { 1 } else { 0 }
  }

  for day in 0..is_open.size {
    if is_open[day] { flights[day] += 1 }
  }
}

fn count_bookings(edit sold: [Int], peer: FareSales, is_open: [Bool]) {
  require is_open.size <= sold.size
  claim every day, count in sold {
    count == (old sold)[day] + if is_open.get(day) == true { booked_on(peer, day) } else { 0 }
  }

  for hold in peer.holds {
    if peer.day_sold(hold) is some(day) and is_open.get(day) == true { sold[day] += 1 }
  }
}
