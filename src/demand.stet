// Estimates the demand for a fare that went unseen while it was closed. Demand is counted before
// cancellations, so what's `recorded` here is additions.
import format { Flat }
import json { Json }
import ./availability { Closure, closed_micros, was_closed_on }
import ./group { FlightCount }
import ./schedule { Day, Schedule, cutoff, has_reached, micros_per_day }
import ./seat { Hold }

// One fare on one flight.
pub data FareSales { schedule: Schedule, holds: List<Hold>, closures: List<Closure> }

pub type Bookings = Decimal(3)

pub type Demand {
  pub readonly recorded: Int,
  pub readonly unseen: Bookings,
  pub readonly estimated: Bookings,
}
  // **Never below.** An estimate is the recorded bookings plus an amount that isn't negative.
  claim @estimated.units >= @recorded * 1000
  claim @estimated.units == @recorded * 1000 + @unseen.units

pub Demand is Json

fn Demand.new(recorded: Int, unseen: Bookings) -> Demand {
  proved require unseen >= 0

  Demand { recorded, unseen, estimated: Bookings.units(recorded * 1000) + unseen }
}

fn Demand.plus(self, other: Demand) -> Demand {
  Demand(@recorded + other.recorded, @unseen + other.unseen)
}

pub fn total(parts: [Demand]) -> Demand {
  claim result.recorded == parts.sum(part => part.recorded)
  claim result.unseen.units == parts.sum(part => part.unseen.units)

  var sum = Demand(0, 0)
  for part in parts { sum = sum.plus(part) }

  sum
}

// A day on which the fare was closed is `unfilled` if too few peers stayed open, and `pending`
// until it's over.
pub type Status = open | filled | unfilled | pending

pub data DayDemand is Json {
  days_before: Day,
  status: Status,
  closed_seconds: Int,
  open_flights: Int,
  on_day: Demand,
}

pub data Point { day: Flat<DayDemand>, to_date: Demand }

pub data Curve is Json {
  fare: Text,
  total: Demand,
  unfilled_days: Int,
  closures: List<Closure>,
  days: List<Point>,
}

pub fn build(
  name: Str,
  fare: FareSales,
  peers: [FareSales],
  min_flights: FlightCount,
  now: Moment,
) -> Curve {
  var days = List<Point>(), to_date = Demand(0, 0)
  for days_before in fare.schedule.days_begun(seat.reported_until(fare.holds, now)) {
    day = estimate(fare, peers, days_before, min_flights, now)
    to_date = to_date.plus(day.on_day)
    days.push(Point { day: Flat(day), to_date })
  }

  unfilled_days = days.count(point => point.day.value.status is :unfilled)
  Curve { fare: name, total: to_date, unfilled_days, closures: fare.closures, days }
}

fn estimate(
  fare: FareSales,
  peers: [FareSales],
  day: Day,
  min_flights: FlightCount,
  now: Moment,
) -> DayDemand {
  // **Kept apart.** No estimate gets into the recorded figure.
  claim result.days_before == day and result.on_day.recorded == added_on(fare, day)

  // **Only while closed,** and only if enough peers stayed open on the same day before departure.
  claim if result.on_day.unseen > 0 { result.status is :filled }
  claim (result.status is :filled)
    == (was_closed_on(fare.closures, fare.schedule, day)
      and has_reached(fare.schedule, day, now)
      and peers.count(peer => stayed_open(peer, day, now)) >= min_flights)

  // **Nothing made up.** It adds at most what those peers sold on average that day, once that's
  // rounded to thousandths.
  claim result.open_flights == peers.count(peer => stayed_open(peer, day, now))
  claim (2 * result.on_day.unseen.units - 1) * result.open_flights
    <= 2000 * sold_while_open(peers, day, now)

  closed = closed_micros(fare.closures, fare.schedule, day)
  (sold, open_flights) = total_open_peers(peers, day, now)
  status: Status = if closed == 0 {
    :open
  } else if not fare.schedule.has_completed(day, now) {
    :pending
  } else if open_flights < min_flights {
    :unfilled
  } else {
    :filled
  }

  unseen: Bookings = if status is :filled {
    share_of_average(sold, open_flights, closed)
  } else {
    0
  }

  DayDemand {
    days_before: day,
    status,
    closed_seconds: closed.ceil_div(1_000_000),
    open_flights,
    on_day: Demand(fare.additions(day), unseen),
  }
}

fn FareSales.additions(self, day: Day) -> Size {
  claim result == added_on(self, day)

  @holds.count(hold => @schedule.day_of(hold.added.at) == day)
}

// Returns what was sold by the peers whose fare was open all that day, and how many those are. A
// peer that went on sale during the day is left out, since it would lower the average.
fn total_open_peers(peers: [FareSales], day: Day, now: Moment) -> (Size, Size) {
  claim result.0 == sold_while_open(peers, day, now)
  claim result.1 == peers.count(peer => stayed_open(peer, day, now))

  var sold = 0, count = 0
  for peer in peers {
    is_whole_day = day < peer.schedule.first_day() and peer.schedule.has_completed(day, now)
    if is_whole_day and closed_micros(peer.closures, peer.schedule, day) == 0 {
      sold += peer.additions(day)
      count += 1
    }
  }

  (sold, count)
}

// What the average flight sold in the closed part of a day, if its sales were spread evenly.
fn share_of_average(sold: Size, flights: Size, closed: Int) -> Bookings {
  proved require flights > 0 and 0 <= closed <= micros_per_day
  claim result >= 0 and (2 * result.units - 1) * flights <= 2000 * sold

  units = (sold * 1000).mul_div(closed, flights * micros_per_day, :half_up)
  Bookings.units(units else panic("a share of what was sold fits"))
}

spec fn added_on(fare: FareSales, day: Int) -> Int {
  end = cutoff(fare.schedule, day)
  start = cutoff(fare.schedule, day + 1)
  fare.holds.count(
    hold => start < hold.added.at.micros() and (day == 0 or hold.added.at.micros() <= end)
  )
}

spec fn stayed_open(fare: FareSales, day: Int, now: Moment) -> Bool {
  has_reached(fare.schedule, day + 1, now)
    and has_reached(fare.schedule, day, now)
    and not was_closed_on(fare.closures, fare.schedule, day)
}

spec fn sold_while_open(peers: [FareSales], day: Int, now: Moment) -> Int {
  peers.sum(peer => if stayed_open(peer, day, now) { added_on(peer, day) } else { 0 })
}
