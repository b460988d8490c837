import ./samples { departure }

type HoursBefore = Int where -10 <= it <= 70

const sixty_hours = Schedule { on_sale_at: departure - 60h, departs_at: departure }

fn change(hours_before: Int, is_open: Bool) -> FareChange {
  FareChange { at: departure - 1h * hours_before, is_open }
}

test "closures are joined, and lie within the flight's sales" {
  changes = [
    change(99, false),
    change(50, false),
    change(40, true),
    change(30, true),
    change(6, false),
  ]
  expect closures(changes, sixty_hours, departure + 5h) == [
    Closure { from: departure - 60h, until: departure - 40h },
    Closure { from: departure - 6h, until: departure },
  ]
  expect closures(changes, sixty_hours, now: departure - 45h)
    == [Closure { from: departure - 60h, until: departure - 45h }]
}

fn closed_hours_before(changes: [FareChange], now: Moment = departure + 5h) -> List<(Int, Int)> {
  closures(changes, sixty_hours, now).map(closure => {
    ((departure - closure.from).seconds() / 3600, (departure - closure.until).seconds() / 3600)
  })
}

test "a fare that's first opened was closed until then, within the flight's sales so far" {
  expect closed_hours_before([]) == []
  expect closed_hours_before([change(40, true), change(30, true)]) == [(60, 40)]
  expect closed_hours_before([change(each(60, 61), true), change(30, true)]) == []
  expect closed_hours_before([change(0, true)]) == [(60, 0)]
  expect closed_hours_before([change(40, true)], now: departure - 41h) == [(60, 41)]
  expect closed_hours_before([change(40, true)], now: departure - 61h) == []
}

test "a change after departure means nothing, even if it's the fare's first" {
  late = FareChange { at: departure + each(1us, 2h), is_open: each(true, false) }
  expect closed_hours_before([late]) == []
  expect closed_hours_before([late], now: departure - 1m) == []
  expect closed_hours_before([change(40, false), late]) == [(40, 0)]
}

test "of a fare's earliest changes, only the one that stands says how it started" {
  expect closed_hours_before([change(40, false), change(40, true)]) == [(60, 40)]
  expect closed_hours_before([change(40, true), change(40, false)]) == [(40, 0)]
}

test "closed time agrees with looking at each hour" (sent: List<(HoursBefore, Bool)>) {
  changes = sent.map(((hours, is_open)) => change(hours, is_open)).sorted_by(sample => sample.at)
  in_time = changes.filter(sample => sample.at <= departure)
  earliest = in_time.filter(sample => in_time.all(other => sample.at <= other.at))
  starts_open = earliest.last()?.is_open != true
  var closed_hours = [0, 0, 0]
  for hour in 0..60 {
    latest = changes.last_where(sample => sample.at < departure - 1h * hour - 30m)
    if not (latest?.is_open else starts_open) { closed_hours[hour / 24] += 1 }
  }

  for day in 0..3 {
    expect closed_micros(closures(changes, sixty_hours, departure + 5h), sixty_hours, day)
      == (1h * closed_hours[day]).micros()
  }
}
