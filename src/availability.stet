// When a fare was closed.
import json { Json }
import ./schedule { Day, Schedule }

pub data FareChange { at: Moment, is_open: Bool }

pub data Closure is Json { from: Moment, until: Moment }

// Returns the stretches of a flight's sales for which a fare was closed. It's open until it's first
// closed, and a change to the state that it's already in means nothing.
pub fn closures(changes: [FareChange], schedule: Schedule) -> List<Closure> {
  require changes.map(change => change.at).is_sorted()

  var found = List<Closure>()
  for index, change in changes {
    from = max(change.at, schedule.on_sale_at)
    until = min(changes.get(index + 1)?.at else schedule.departs_at, schedule.departs_at)
    if change.is_open or until <= from { continue }

    if found.last()?.until == from {
      found[found.size - 1].until = until
    } else {
      found.push(Closure { from, until })
    }
  }

  found
}

pub fn closed_time(stretches: [Closure], schedule: Schedule, day: Day) -> Duration {
  end = schedule.end_of(day)
  var total = 0s
  for closure in stretches {
    total += max(min(closure.until, end) - max(closure.from, end - 24h), 0s)
  }

  total
}
