import ./samples { departure }

type HoursBefore = Int where -10 <= it <= 70

const sixty_hours = Schedule { on_sale_at: departure - 60h, departs_at: departure }

fn change(hours_before: Int, is_open: Bool) -> FareChange {
  FareChange { at: departure - 1h * hours_before, is_open }
}

test "closures are joined, and lie within the flight's sales" {
  changes = [
    change(99, false),
    change(50, false),
    change(40, true),
    change(30, true),
    change(6, false),
  ]
  expect closures(changes, sixty_hours, departure + 5h) == [
    Closure { from: departure - 60h, until: departure - 40h },
    Closure { from: departure - 6h, until: departure },
  ]
  expect closures(changes, sixty_hours, now: departure - 45h)
    == [Closure { from: departure - 60h, until: departure - 45h }]
}

test "closed time agrees with looking at each hour" (sent: List<(HoursBefore, Bool)>) {
  changes = sent.map(((hours, is_open)) => change(hours, is_open)).sorted_by(sample => sample.at)
  var closed_hours = [0, 0, 0]
  for hour in 0..60 {
    latest = changes.last_where(sample => sample.at < departure - 1h * hour - 30m)
    if latest?.is_open == false { closed_hours[hour / 24] += 1 }
  }

  for day in 0..3 {
    expect closed_micros(closures(changes, sixty_hours, departure + 5h), sixty_hours, day)
      == (1h * closed_hours[day]).micros()
  }
}
