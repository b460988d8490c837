// What a flight's peers usually sell in one fare, on each day before departure. It counts their
// sales as demand.stet does for one closed day. But a forecast needs every day, so this goes
// through each peer's bookings and closures just once.
import ./demand { Bookings, FareSales }
import ./group { FlightCount }
import ./schedule { Day, max_days_on_sale, micros_per_day }

const day_count = max_days_on_sale + 1

pub type Usual { days: List<Bookings?> } where days.size == day_count

pub fn Usual.of(peers: [FareSales], min_flights: FlightCount, now: Moment) -> Usual {
  var sold = List.filled(day_count, 0), flights = List.filled(day_count, 0)
  for peer in peers {
    is_open = open_days(peer, now)
    for day in 0..day_count {
      if is_open[day] { flights[day] += 1 }
    }

    for hold in peer.holds {
      day = peer.schedule.day_of(hold.added.at)
      if not hold.added.is_change and is_open.get(day) == true { sold[day] += 1 }
    }
  }

  Usual { days: List.filled_by(day_count, day => average(sold[day], flights[day], min_flights)) }
}

// It's none if too few of the peers stayed open on this day.
pub fn Usual.on(self, day: Day) -> Bookings? { @days[day] }

// For each day, whether it's over, and the flight was on sale with this fare open for all of it.
pub fn open_days(fare: FareSales, now: Moment) -> List<Bool> {
  schedule = fare.schedule
  var is_open = List.filled(day_count, false)
  for day in schedule.days_left(now)..schedule.first_day() { is_open[day] = true }

  for closure in fare.closures {
    end = min(schedule.days_left(closure.from), day_count)
    for day in schedule.day_of(closure.until)..end { is_open[day] = false }
  }

  is_open
}

fn average(sold: Int, flights: Int, min_flights: FlightCount) -> Bookings? {
  if flights < min_flights { return none }
  Bookings.from_ratio(sold, flights, :half_up) else panic("an average of counts fits")
}
