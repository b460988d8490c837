// When a fare was closed.
import json { Json }
import ./schedule { Day, Schedule, cutoff, micros_per_day }

pub data FareChange { at: Moment, is_open: Bool }

pub data Closure is Json { from: Moment, until: Moment }

// Returns the stretches of a flight's sales so far for which a fare was closed. It's open until
// it's first closed, and a change to the state that it's already in means nothing.
pub fn closures(changes: [FareChange], schedule: Schedule, now: Moment) -> List<Closure> {
  require changes.map(change => change.at).is_sorted()

  end = min(schedule.departs_at, now)
  var found = List<Closure>()
  for index, change in changes {
    from = max(change.at, schedule.on_sale_at)
    until = min(changes.get(index + 1)?.at else end, end)
    if change.is_open or until <= from { continue }

    if found.last()?.until == from {
      found[found.size - 1].until = until
    } else {
      found.push(Closure { from, until })
    }
  }

  found
}

// How much of a day these closures cover. They have to be in order, as `closures` returns them.
pub fn closed_micros(stretches: [Closure], schedule: Schedule, day: Day) -> Int {
  claim 0 <= result <= micros_per_day
  claim (result > 0) == was_closed_on(stretches, schedule, day)

  day_end = schedule.departs_at.micros() - day * micros_per_day
  var total = 0, counted_until = day_end - micros_per_day
  for closure in stretches {
    invariant total > 0 or counted_until == day_end - micros_per_day

    from = max(closure.from.micros(), counted_until)
    until = min(closure.until.micros(), day_end)
    if from < until {
      total += until - from
      counted_until = until
    }
  }

  total
}

pub spec fn was_closed_on(stretches: [Closure], schedule: Schedule, day: Int) -> Bool {
  stretches.any(closure => {
    closure.from < closure.until
      and closure.from.micros() < cutoff(schedule, day)
      and closure.until.micros() > cutoff(schedule, day + 1)
  })
}
