// What one fare on one flight sold, and when it was open. Demand and forecasts both start from
// this.
import ./availability { Closure, was_closed_on }
import ./schedule { Day, Schedule, cutoff, day_count, has_reached, is_on }
import ./seat { Hold }

pub data FareSales { schedule: Schedule, holds: List<Hold>, closures: List<Closure> }

pub fn FareSales.additions(self, day: Day) -> Size {
  claim result == added_on(self, day)

  @holds.count(hold => @schedule.day_of(hold.added.at) == day)
}

// The day on which a hold counts as a sale. It's none for a passenger who was moved here, since
// they say nothing about how many wanted this fare on that day.
pub fn FareSales.day_sold(self, hold: Hold) -> Int? {
  if hold.added.is_change { none } else { @schedule.day_of(hold.added.at) }
}

pub fn FareSales.bookings(self, day: Day) -> Size {
  claim result == booked_on(self, day)

  @holds.count(hold => @day_sold(hold) == day)
}

// A closure's ends are left out, since the sale that closes a fare often has the closure's time.
pub fn FareSales.bookings_while_closed(self, day: Day) -> Size {
  claim result == booked_while_closed(self, day)

  @holds.count(hold => {
    @day_sold(hold) == day
      and @closures.any(closure => closure.from < hold.added.at < closure.until)
  })
}

// For each day, whether it's over, and the flight was on sale with this fare open for all of it.
// The list stops short of the first day of sale, since part of a day would lower an average.
pub fn open_days(fare: FareSales, now: Moment) -> List<Bool> {
  claim result.size <= day_count
  claim every day in 0..day_count { (result.get(day) == true) == stayed_open(fare, day, now) }

  schedule = fare.schedule
  var is_open = List.filled(schedule.first_day(), false)
  for day in schedule.days_left(now)..is_open.size { is_open[day] = true }

  for closure in fare.closures {
    if closure.until <= closure.from { continue }
    end = min(schedule.days_left(closure.from), is_open.size)
    for day in schedule.day_of(closure.until)..end { is_open[day] = false }
  }

  is_open
}

pub spec fn added_on(fare: FareSales, day: Int) -> Int {
  end = cutoff(fare.schedule, day)
  start = cutoff(fare.schedule, day + 1)
  fare.holds.count(
    hold => start < hold.added.at.micros() and (day == 0 or hold.added.at.micros() <= end)
  )
}

pub spec fn booked_on(fare: FareSales, day: Int) -> Int {
  fare.holds.count(hold => not hold.added.is_change and is_on(fare.schedule, day, hold.added.at))
}

pub spec fn booked_while_closed(fare: FareSales, day: Int) -> Int {
  fare.holds.count(hold => {
    not hold.added.is_change
      and is_on(fare.schedule, day, hold.added.at)
      and fare.closures.any(closure => closure.from < hold.added.at < closure.until)
  })
}

pub spec fn stayed_open(fare: FareSales, day: Int, now: Moment) -> Bool {
  has_reached(fare.schedule, day + 1, now)
    and has_reached(fare.schedule, day, now)
    and not was_closed_on(fare.closures, fare.schedule, day)
}

pub spec fn sold_while_open(peers: [FareSales], day: Int, now: Moment) -> Int {
  peers.sum(peer => if stayed_open(peer, day, now) { booked_on(peer, day) } else { 0 })
}
