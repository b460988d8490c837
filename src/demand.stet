// Estimates the demand for a fare that went unseen while it was closed. Demand is counted before
// cancellations, so what's `recorded` here is additions.
import format { Flat }
import json { Json }
import ./availability { Closure, are_apart, closed_micros, time_closed, was_closed_on }
import ./bookings { Bookings, is_remainder, is_rounded, whole_bookings }
import ./curve { added_by, are_within_sales }
import ./fare_sales { FareSales, added_on, booked_while_closed, sold_while_open, stayed_open }
import ./group { FlightCount }
import ./open_sales { OpenSales }
import ./schedule { Day, day_at, has_reached, is_by, micros_per_day }
import ./seat

pub type Demand {
  pub readonly recorded: Int,
  pub readonly unseen: Bookings,
  pub readonly estimated: Bookings,
}
  // **Never below.** An estimate is the recorded bookings plus an amount that isn't negative.
  claim @estimated.units >= @recorded * 1000
  claim @estimated.units == @recorded * 1000 + @unseen.units

pub Demand is Json

fn Demand.new(recorded: Int, unseen: Bookings) -> Demand {
  proved require unseen >= 0

  Demand { recorded, unseen, estimated: whole_bookings(recorded) + unseen }
}

fn Demand.plus(self, other: Demand) -> Demand {
  Demand(@recorded + other.recorded, @unseen + other.unseen)
}

pub fn total(parts: [Demand]) -> Demand {
  claim result.recorded == parts.sum(part => part.recorded)
  claim result.unseen.units == parts.sum(part => part.unseen.units)

  var sum = Demand(0, 0)
  for part in parts { sum = sum.plus(part) }

  sum
}

// A day on which the fare was closed is `unfilled` if too few peers stayed open, and `pending`
// until it's over.
pub type Status = open | filled | unfilled | pending

pub data DayDemand is Json {
  days_before: Day,
  status: Status,
  closed_seconds: Int,
  open_flights: Int,
  on_day: Demand,
}

pub data Point { day: Flat<DayDemand>, to_date: Demand }

pub data Curve is Json {
  fare: Text,
  total: Demand,
  unfilled_days: Int,
  closures: List<Closure>,
  days: List<Point>,
}

pub fn build(
  name: Str,
  fare: FareSales,
  peers: [FareSales],
  min_flights: FlightCount,
  now: Moment,
) -> Curve {
  claim result.fare == name and result.closures == fare.closures

  // **No day missing.** The days count down by one from the first day of sale, and reach today.
  claim every index, point in result.days {
    point.day.value.days_before == day_at(fare.schedule, fare.schedule.on_sale_at) - index
      and is_estimate(point.day.value, fare, peers, min_flights, now)
  }

  claim if fare.schedule.on_sale_at <= now {
    result.days.last() is some(last) and is_by(fare.schedule, last.day.value.days_before, now)
  }

  // **Nothing left out.** Each total sums the days so far, and the last has every addition.
  claim every index, point in result.days { is_sum(point.to_date, result.days[..index + 1]) }
  claim is_sum(result.total, result.days)
  claim if are_within_sales(fare.holds, fare.schedule) { result.total.recorded == fare.holds.size }
  claim result.unfilled_days == result.days.count(point => point.day.value.status is :unfilled)

  open = OpenSales.of(peers, now)
  var days = List<Point>(), to_date = Demand(0, 0)
  for done, days_before in fare.schedule.days_begun(seat.reported_until(fare.holds, now)) {
    invariant days.size == done and is_sum(to_date, days)

    invariant if are_within_sales(fare.holds, fare.schedule) {
      to_date.recorded == added_by(fare.holds, fare.schedule, fare.schedule.first_day() + 1 - done)
    }

    day = estimate(fare, open, days_before, min_flights)
    to_date = to_date.plus(day.on_day)
    days.push(Point { day: Flat(day), to_date })
  }

  unfilled_days = days.count(point => point.day.value.status is :unfilled)
  Curve { fare: name, total: to_date, unfilled_days, closures: fare.closures, days }
}

fn estimate(fare: FareSales, open: OpenSales, day: Day, min_flights: FlightCount) -> DayDemand {
  claim result.days_before == day and is_estimate(result, fare, open.peers, min_flights, open.now)

  closed = closed_micros(fare.closures, fare.schedule, day)
  (sold, open_flights) = (open.sold[day], open.flights[day])
  status: Status = if closed == 0 {
    :open
  } else if not fare.schedule.has_completed(day, open.now) {
    :pending
  } else if open_flights < min_flights {
    :unfilled
  } else {
    :filled
  }

  unseen: Bookings = if status is :filled {
    seen = whole_bookings(fare.bookings_while_closed(day))
    max(share_of_average(sold, open_flights, closed) - seen, 0)
  } else {
    0
  }

  DayDemand {
    days_before: day,
    status,
    closed_seconds: closed.ceil_div(1_000_000),
    open_flights,
    on_day: Demand(fare.additions(day), unseen),
  }
}

// What the average flight sold in the closed part of a day, if its sales were spread evenly.
fn share_of_average(sold: Size, flights: Size, closed: Int) -> Bookings {
  proved require flights > 0 and 0 <= closed <= micros_per_day
  claim result >= 0 and (2 * result.units - 1) * flights <= 2000 * sold
  claim is_rounded(result.units, 1000 * sold * closed, flights * micros_per_day)

  units = (sold * 1000).mul_div(closed, flights * micros_per_day, :half_up)
  Bookings.units(units else panic("a share of what was sold fits"))
}

spec fn is_estimate(
  shown: DayDemand,
  fare: FareSales,
  peers: [FareSales],
  min_flights: Int,
  now: Moment,
) -> Bool {
  opaque
  DayDemand { days_before: day, status, closed_seconds, open_flights, on_day } = shown
  was_closed = was_closed_on(fare.closures, fare.schedule, day)
  is_over = has_reached(fare.schedule, day, now)
  sold = sold_while_open(peers, day, now)
  closed = time_closed(fare.closures, fare.schedule, day)
  seen = booked_while_closed(fare, day)

  // **Kept apart.** No estimate gets into the recorded figure.
  is_kept_apart = on_day.recorded == added_on(fare, day)

  // **Only while closed,** and only if enough peers stayed open on the same day before departure.
  has_right_status = open_flights == peers.count(peer => stayed_open(peer, day, now))
    and (on_day.unseen == 0 or status is :filled)
    and match status {
      :open => not was_closed
      :pending => was_closed and not is_over
      :unfilled => was_closed and is_over and open_flights < min_flights
      :filled => was_closed and is_over and open_flights >= min_flights
    }

  // **Nothing made up or counted twice.** What it adds, even together with what was sold while it
  // was closed, is at most those peers' rounded average for the day. `is_exact` gives this too, but
  // only if closures are apart and its formula is right. This limits the harm if either isn't so.
  is_counted_once = on_day.unseen == 0
    or (2 * (on_day.unseen.units + 1000 * seen) - 1) * open_flights <= 2000 * sold

  // **Nothing held back.** It adds that average, times the part of the day that was closed, less
  // what was booked inside a closure.
  is_exact = (closed_seconds - 1) * 1_000_000 < closed <= closed_seconds * 1_000_000
    and (status is not :filled
      or is_remainder(
        on_day.unseen.units,
        1000 * seen,
        1000 * sold * closed,
        open_flights * 86_400_000_000,
      ))

  is_kept_apart
    and has_right_status
    and is_counted_once
    and (is_exact or not are_apart(fare.closures))
}

spec fn is_sum(sum: Demand, points: [Point]) -> Bool {
  sum.recorded == points.sum(point => point.day.value.on_day.recorded)
    and sum.unseen.units == points.sum(point => point.day.value.on_day.unseen.units)
}
