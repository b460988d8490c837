// A flight's recorded bookings, by days before departure. Nothing here is estimated.
import json { Json }
import ./schedule { Day, Schedule, cutoff }
import ./seat { Hold }

// Flight changes are among the additions and cancellations, and the last two fields say how many.
pub data Tally { additions: Int, cancellations: Int, net: Int, moved_in: Int, moved_out: Int }

pub data Point is Json { days_before: Day, is_complete: Bool, on_day: Tally, to_date: Tally }

pub fn build(holds: [Hold], schedule: Schedule, now: Moment) -> List<Point> {
  claim every point in result { adds_up(point, holds, schedule) }

  days = schedule.days_begun(seat.reported_until(holds, now))
  days.map(day => point_on(day, holds, schedule, now))
}

fn point_on(day: Day, holds: [Hold], schedule: Schedule, now: Moment) -> Point {
  claim adds_up(result, holds, schedule)

  Point {
    days_before: day,
    is_complete: schedule.has_completed(day, now),
    on_day: tally(holds, at => schedule.day_of(at) == day),
    to_date: to_date(holds, schedule, day),
  }
}

// Everything up to the end of a day.
pub fn to_date(holds: [Hold], schedule: Schedule, day: Day) -> Tally {
  claim result.net == result.additions - result.cancellations
  claim result.net == seats_held(holds, schedule, day)

  tally(holds, at => schedule.day_of(at) >= day)
}

fn tally(holds: [Hold], includes: fn(Moment) -> Bool) -> Tally {
  additions = holds.count(hold => includes(hold.added.at))
  cancellations = holds.count(hold => hold.removed is some(end) and includes(end.at))
  Tally {
    additions,
    cancellations,
    net: additions - cancellations,
    moved_in: holds.count(hold => hold.added.is_change and includes(hold.added.at)),
    moved_out: holds.count(
      hold => hold.removed is some(end) and end.is_change and includes(end.at)
    ),
  }
}

// **Net bookings.** They're additions minus cancellations, and that's how many seats are held.
spec fn adds_up(point: Point, holds: [Hold], schedule: Schedule) -> Bool {
  point.on_day.net == point.on_day.additions - point.on_day.cancellations
    and point.to_date.net == point.to_date.additions - point.to_date.cancellations
    and point.to_date.net == seats_held(holds, schedule, point.days_before)
}

// How many seats were held exactly this many days before departure, or for day 0, in the end.
pub spec fn seats_held(holds: [Hold], schedule: Schedule, day: Int) -> Int {
  holds.count(hold => {
    (day == 0 or hold.added.at.micros() <= cutoff(schedule, day))
      and not (hold.removed is some(end) and (day == 0 or end.at.micros() <= cutoff(schedule, day)))
  })
}
