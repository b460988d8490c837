// When a fare was closed.
import json { Json }
import ./schedule { Day, Schedule, cutoff, micros_per_day }

pub data FareChange { at: Moment, is_open: Bool }

pub data Closure is Json { from: Moment, until: Moment }

// Returns the stretches of a flight's sales so far for which a fare was closed. It starts open,
// unless its first change opens it. A change means nothing if it's after departure, or to the state
// that the fare is already in.
pub fn closures(changes: [FareChange], schedule: Schedule, now: Moment) -> List<Closure> {
  require changes.map(change => change.at).is_sorted()
  claim are_apart(result) and are_past(result, schedule, now)

  // **Just when it was closed.** A time is in a closure only if the latest change by then closed
  // the fare, or there's none yet and the earliest opens it by departure. No such time in the
  // flight's sales so far is left out.
  claim every at: Moment {
    covers(result, at)
      == (schedule.on_sale_at <= at
        and at < schedule.departs_at
        and at < now
        and is_closed_at(changes, schedule, at))
  }

  end = min(schedule.departs_at, now)
  var found = List<Closure>()
  if first_opening(changes) is some(opened_at)
      and opened_at <= schedule.departs_at
      and schedule.on_sale_at < min(opened_at, end) {
    found.push(Closure { from: schedule.on_sale_at, until: min(opened_at, end) })
  }

  for index, change in changes {
    invariant are_apart(found) and are_past(found, schedule, now)
    invariant every at: Moment {
      covers(found, at)
        == (schedule.on_sale_at <= at < end
          and (index == changes.size or at < changes[index].at)
          and is_closed_at(changes, schedule, at))
    }

    from = max(change.at, schedule.on_sale_at)
    until = min(changes.get(index + 1)?.at else end, end)
    if change.is_open or until <= from { continue }

    if found.last()?.until == from {
      found[found.size - 1].until = until
    } else {
      found.push(Closure { from, until })
    }
  }

  found
}

// Returns the time of the earliest change, if it opened the fare. Of several then, the last stands.
fn first_opening(changes: [FareChange]) -> Moment? {
  first = try changes.first()
  standing = try changes.last_where(change => change.at == first.at)
  if standing.is_open { standing.at } else { none }
}

// How much of a day these closures cover. They have to be in order, as `closures` returns them.
pub fn closed_micros(stretches: [Closure], schedule: Schedule, day: Day) -> Int {
  claim 0 <= result <= micros_per_day
  claim (result > 0) == was_closed_on(stretches, schedule, day)
  claim if are_apart(stretches) { result == time_closed(stretches, schedule, day) }

  day_end = schedule.departs_at.micros() - day * micros_per_day
  var total = 0, counted_until = day_end - micros_per_day
  for index, closure in stretches {
    invariant total > 0 or counted_until == day_end - micros_per_day
    invariant if are_apart(stretches) {
      total == time_closed(stretches[..index], schedule, day)
        and (total == 0
          or index == stretches.size
          or counted_until <= stretches[index].from.micros())
    }

    from = max(closure.from.micros(), counted_until)
    until = min(closure.until.micros(), day_end)
    if from < until {
      total += until - from
      counted_until = until
    }
  }

  total
}

pub spec fn was_closed_on(stretches: [Closure], schedule: Schedule, day: Int) -> Bool {
  stretches.any(closure => {
    closure.from < closure.until
      and closure.from.micros() < cutoff(schedule, day)
      and closure.until.micros() > cutoff(schedule, day + 1)
  })
}

// In microseconds.
pub spec fn time_closed(stretches: [Closure], schedule: Schedule, day: Int) -> Int {
  stretches.sum(closure => {
    from = max(closure.from.micros(), cutoff(schedule, day + 1))
    until = min(closure.until.micros(), cutoff(schedule, day))
    max(until - from, 0)
  })
}

// They're in order, none is empty, and no two touch.
pub spec fn are_apart(stretches: [Closure]) -> Bool {
  (every closure in stretches { closure.from < closure.until })
    and every i in 1..stretches.size { stretches[i - 1].until < stretches[i].from }
}

// Each lies between the start of sales and now.
pub spec fn are_past(stretches: [Closure], schedule: Schedule, now: Moment) -> Bool {
  every closure in stretches { schedule.on_sale_at <= closure.from and closure.until <= now }
}

// A fare can't have been closed for more of a day than it has been on sale so far.
pub proof fn closed_time_has_passed(
  stretches: [Closure],
  schedule: Schedule,
  day: Int,
  now: Moment,
) {
  require are_apart(stretches) and are_past(stretches, schedule, now)
  claim time_closed(stretches, schedule, day) <= max(
    min(cutoff(schedule, day), now.micros())
      - max(cutoff(schedule, day + 1), schedule.on_sale_at.micros()),
    0,
  )

  if stretches.last() is some(last) {
    closed_time_has_passed(stretches[..stretches.size - 1], schedule, day, last.from)
  }
}

spec fn covers(stretches: [Closure], at: Moment) -> Bool {
  any closure in stretches { closure.from <= at < closure.until }
}

spec fn is_closed_at(changes: [FareChange], schedule: Schedule, at: Moment) -> Bool {
  match changes.last_where(change => change.at <= at) {
    some(latest) => not latest.is_open
    none => starts_closed(changes, schedule)
  }
}

spec fn starts_closed(changes: [FareChange], schedule: Schedule) -> Bool {
  changes.first() is some(first)
    and first.at <= schedule.departs_at
    and changes.last_where(change => change.at <= first.at) is some(earliest)
    and earliest.is_open
}
