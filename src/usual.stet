// What a flight's peers usually sell in one fare, on each day before departure. It counts their
// sales as demand.stet does for one closed day. But a forecast needs every day, so this goes
// through each peer's bookings and closures just once.
import ./availability { are_apart }
import ./bookings { Bookings, is_rounded }
import ./fare_sales { FareSales, booked_on, open_days, sold_while_open, stayed_open }
import ./group { FlightCount }
import ./schedule { Day, day_count }

pub type Usual { days: List<Bookings?> } where days.size == day_count
  claim every day in @days { not (day is some(sales) and sales < 0) }

pub fn Usual.of(peers: [FareSales], min_flights: FlightCount, now: Moment) -> Usual {
  proved require every peer in peers { are_apart(peer.closures) }

  // **As for a closed day.** A day's figure is the average sales of just the peers that stayed open
  // on the same day before their own departures, to the nearest thousandth, if there are enough.
  claim every day in 0..day_count {
    open_flights = peers.count(peer => stayed_open(peer, day, now))
    match result.on(day) {
      some(usual) => open_flights >= min_flights
        and is_rounded(usual.units, 1000 * sold_while_open(peers, day, now), open_flights)
      none => open_flights < min_flights
    }
  }

  var sold = List.filled(day_count, 0), flights = List.filled(day_count, 0)
  for done, peer in peers {
    invariant sold.size == day_count and flights.size == day_count
    invariant every day in 0..day_count {
      sold[day] == sold_while_open(peers[..done], day, now)
        and sold[day] >= 0
        and flights[day] == peers[..done].count(earlier => stayed_open(earlier, day, now))
    }

    is_open = open_days(peer, now)
    count_flight(edit flights, is_open)
    count_bookings(edit sold, peer, is_open)
  }

  Usual { days: List.filled_by(day_count, day => average(sold[day], flights[day], min_flights)) }
}

// It's none if too few of the peers stayed open on this day.
pub fn Usual.on(self, day: Day) -> Bookings? { @days[day] }

fn count_flight(edit flights: [Int], is_open: [Bool]) {
  require flights.size == is_open.size
  claim every day, count in flights {
    count == (old flights)[day] + if is_open[day] { 1 } else { 0 }
  }

  for day in 0..flights.size {
    if is_open[day] { flights[day] += 1 }
  }
}

fn count_bookings(edit sold: [Int], peer: FareSales, is_open: [Bool]) {
  require sold.size == is_open.size
  claim every day, count in sold {
    count == (old sold)[day] + if is_open[day] { booked_on(peer, day) } else { 0 }
  }

  for hold in peer.holds {
    day = peer.schedule.day_of(hold.added.at)
    if not hold.added.is_change and is_open.get(day) == true { sold[day] += 1 }
  }
}

fn average(sold: Int, flights: Int, min_flights: FlightCount) -> Bookings? {
  if flights < min_flights { return none }
  Bookings.from_ratio(sold, flights, :half_up) else panic("an average of counts fits")
}
