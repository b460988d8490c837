// What a flight's peers usually sell in one fare, on each day before departure.
import ./bookings { Bookings, is_rounded }
import ./fare_sales { FareSales, sold_while_open, stayed_open }
import ./group { FlightCount }
import ./open_sales { OpenSales }
import ./schedule { Day, day_count }

pub type Usual { days: List<Bookings?> } where days.size == day_count
  claim every day in @days { not (day is some(sales) and sales < 0) }

pub fn Usual.of(peers: [FareSales], min_flights: FlightCount, now: Moment) -> Usual {
  // **As for a closed day.** A day's figure is the average sales of just the peers that stayed open
  // on the same day before their own departures, to the nearest thousandth, if there are enough.
  claim every day in 0..day_count {
    open_flights = peers.count(peer => stayed_open(peer, day, now))
    match result.on(day) {
      some(usual) => open_flights >= min_flights
        and is_rounded(usual.units, 1000 * sold_while_open(peers, day, now), open_flights)
      none => open_flights < min_flights
    }
  }

  open = OpenSales.of(peers, now)
  Usual {
    days: List.filled_by(day_count, day => average(open.sold[day], open.flights[day], min_flights)),
  }
}

// It's none if too few of the peers stayed open on this day.
pub fn Usual.on(self, day: Day) -> Bookings? { @days[day] }

fn average(sold: Int, flights: Int, min_flights: FlightCount) -> Bookings? {
  if flights < min_flights { return none }
  Bookings.from_ratio(sold, flights, :half_up) else panic("an average of counts fits")
}
