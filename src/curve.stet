// A flight's recorded bookings, by days before departure. Nothing here is estimated.
import json { Json }
import ./schedule { Day, Schedule, cutoff, day_at, has_reached, is_by, is_on }
import ./seat { Hold, last_moved }

// Flight changes are among the additions and cancellations, and the last two fields say how many.
pub data Tally { additions: Int, cancellations: Int, net: Int, moved_in: Int, moved_out: Int }

pub data Point is Json { days_before: Day, is_complete: Bool, on_day: Tally, to_date: Tally }

pub fn build(holds: [Hold], schedule: Schedule, now: Moment) -> List<Point> {
  claim every point in result { adds_up(point, holds, schedule) }
  claim every point in result { is_exact(point, holds, schedule, now) }

  // **No day missing.** The days count down by one, from the first day of sale to today. They go
  // further only to reach a movement that's dated later.
  claim every index, point in result {
    point.days_before == day_at(schedule, schedule.on_sale_at) - index
  }

  claim if schedule.on_sale_at <= now {
    result.last() is some(last) and is_by(schedule, last.days_before, now)
  }

  claim if result.last() is some(last) {
    is_on(schedule, last.days_before, now)
      or any hold in holds { is_on(schedule, last.days_before, last_moved(hold)) }
  }

  // **Nothing left out.** Each total is the sum of the days so far, and the last has every
  // movement.
  claim every index, point in result {
    if are_within_sales(holds, schedule) { is_sum(point.to_date, result[..index + 1]) }
  } by {
    days_sum_up(result, holds, schedule, now, index)
  }

  claim if are_within_sales(holds, schedule) and not holds.is_empty() {
    result.last() is some(last)
      and last.to_date.additions == holds.size
      and last.to_date.net == holds.count(hold => hold.removed is none)
  }

  days = schedule.days_begun(seat.reported_until(holds, now))
  days.map(day => point_on(day, holds, schedule, now))
}

fn point_on(day: Day, holds: [Hold], schedule: Schedule, now: Moment) -> Point {
  claim adds_up(result, holds, schedule)
  claim result.days_before == day and is_exact(result, holds, schedule, now)

  Point {
    days_before: day,
    is_complete: schedule.has_completed(day, now),
    on_day: tally(holds, at => schedule.day_of(at) == day),
    to_date: to_date(holds, schedule, day),
  }
}

// Everything up to the end of a day.
pub fn to_date(holds: [Hold], schedule: Schedule, day: Day) -> Tally {
  claim result.net == result.additions - result.cancellations
  claim result.net == seats_held(holds, schedule, day)

  tally(holds, at => schedule.day_of(at) >= day)
}

fn tally(holds: [Hold], includes: fn(Moment) -> Bool) -> Tally {
  additions = holds.count(hold => includes(hold.added.at))
  cancellations = holds.count(hold => hold.removed is some(end) and includes(end.at))
  Tally {
    additions,
    cancellations,
    net: additions - cancellations,
    moved_in: holds.count(hold => hold.added.is_change and includes(hold.added.at)),
    moved_out: holds.count(
      hold => hold.removed is some(end) and end.is_change and includes(end.at)
    ),
  }
}

// **Net bookings.** They're additions minus cancellations, and that's how many seats are held.
spec fn adds_up(point: Point, holds: [Hold], schedule: Schedule) -> Bool {
  point.on_day.net == point.on_day.additions - point.on_day.cancellations
    and point.to_date.net == point.to_date.additions - point.to_date.cancellations
    and point.to_date.net == seats_held(holds, schedule, point.days_before)
}

// How many seats were held exactly this many days before departure, or for day 0, in the end.
pub spec fn seats_held(holds: [Hold], schedule: Schedule, day: Int) -> Int {
  holds.count(hold => {
    (day == 0 or hold.added.at.micros() <= cutoff(schedule, day))
      and not (hold.removed is some(end) and (day == 0 or end.at.micros() <= cutoff(schedule, day)))
  })
}

// **Exact counts.** A total counts the movements up to the end of its day, and the day's own figure
// is how much that has grown since the day before.
spec fn is_exact(point: Point, holds: [Hold], schedule: Schedule, now: Moment) -> Bool {
  Point { days_before: day, is_complete, on_day, to_date: total } = point
  is_complete == has_reached(schedule, day, now)
    and total.additions == added_by(holds, schedule, day)
    and total.cancellations == removed_by(holds, schedule, day)
    and total.moved_in == moved_in_by(holds, schedule, day)
    and total.moved_out == moved_out_by(holds, schedule, day)
    and on_day.additions == total.additions - added_by(holds, schedule, day + 1)
    and on_day.cancellations == total.cancellations - removed_by(holds, schedule, day + 1)
    and on_day.moved_in == total.moved_in - moved_in_by(holds, schedule, day + 1)
    and on_day.moved_out == total.moved_out - moved_out_by(holds, schedule, day + 1)
}

pub spec fn added_by(holds: [Hold], schedule: Schedule, day: Int) -> Int {
  holds.count(hold => is_by(schedule, day, hold.added.at))
}

spec fn removed_by(holds: [Hold], schedule: Schedule, day: Int) -> Int {
  holds.count(hold => hold.removed is some(end) and is_by(schedule, day, end.at))
}

spec fn moved_in_by(holds: [Hold], schedule: Schedule, day: Int) -> Int {
  holds.count(hold => hold.added.is_change and is_by(schedule, day, hold.added.at))
}

spec fn moved_out_by(holds: [Hold], schedule: Schedule, day: Int) -> Int {
  holds.count(hold => hold.removed is some(end) and end.is_change and is_by(schedule, day, end.at))
}

spec fn is_sum(total: Tally, points: [Point]) -> Bool {
  total.additions == points.sum(point => point.on_day.additions)
    and total.cancellations == points.sum(point => point.on_day.cancellations)
    and total.net == points.sum(point => point.on_day.net)
    and total.moved_in == points.sum(point => point.on_day.moved_in)
    and total.moved_out == points.sum(point => point.on_day.moved_out)
}

// The ledger keeps this true of every flight.
pub spec fn are_within_sales(holds: [Hold], schedule: Schedule) -> Bool {
  every hold in holds { schedule.on_sale_at <= hold.added.at }
}

proof fn days_sum_up(points: [Point], holds: [Hold], schedule: Schedule, now: Moment, last: Int) {
  require are_within_sales(holds, schedule) and 0 <= last < points.size
  require every index, point in points {
    point.days_before == day_at(schedule, schedule.on_sale_at) - index
      and adds_up(point, holds, schedule)
      and is_exact(point, holds, schedule, now)
  }

  claim is_sum(points[last].to_date, points[..last + 1])

  if last > 0 { days_sum_up(points, holds, schedule, now, last - 1) }
}
