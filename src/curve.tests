import ./samples { departure }
import ./seat { Movement }

test "each movement counts on its own day, and in every total from then on" {
  (day_9, day_8) = (departure - 216h, departure - 215h)
  holds = [
    Hold {
      fare: "Q",
      added: Movement { at: day_8, is_change: true },
      removed: Movement { at: departure + 30h },
    },
    Hold {
      fare: "Q",
      added: Movement { at: day_9 },
      removed: Movement { at: day_8, is_change: true },
    },
    Hold { fare: "Y", added: Movement { at: day_9 }, removed: Movement { at: day_8 } },
  ]

  points = build(holds, samples.flight().schedule, departure + 40h)
  expect points.map(point => point.to_date.net) == [0, 2, 1, 1, 1, 1, 1, 1, 1, 1, 0]
  expect points[2] == Point {
    days_before: 8,
    is_complete: true,
    on_day: Tally { additions: 1, cancellations: 2, net: -1, moved_in: 1, moved_out: 1 },
    to_date: Tally { additions: 3, cancellations: 2, net: 1, moved_in: 1, moved_out: 1 },
  }
}
