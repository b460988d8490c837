import ./samples { departure }
import ./seat { Movement }

// A flight that sold `early` seats five days before it departs, and `late` more at 60 hours.
fn sales(weeks_later: Int, early: Int, late: Int = 0) -> Sales {
  schedule = samples.flight(departure + 168h * weeks_later).schedule
  holds = List.filled_by(early + late, i => {
    Hold {
      fare: "Q",
      added: Movement { at: schedule.departs_at - if i < early { 120h } else { 60h } },
    }
  })

  Sales { schedule, holds }
}

fn usual_group() -> Group { Group { routes: [samples.flight().route] } }

test "peers are counted as they stood on the flight's latest whole day" {
  peers = [sales(-2, 30, late: 100), sales(-1, 31, late: 100), sales(1, 0)]
  expect judge(sales(0, 40, late: 5), peers, usual_group(), departure - 50h)
    == Pace { days_before: 3, net: 40, usual_net: 30.5, flights_compared: 2, status: :ahead }
}

test "a flight is off pace only beyond both tolerances" {
  cases: List<(Int, Int, Status)> = [
    (111, 100, :ahead),
    (110, 100, :on_pace),
    (90, 100, :on_pace),
    (89, 100, :behind),
    (3, 0, :ahead),
    (2, 0, :on_pace),
    (0, 2, :on_pace),
    (0, 3, :behind),
  ]
  for (net, usual, status) in cases {
    expect judge(sales(0, net), [sales(-1, usual)], usual_group(), departure).status == status
  }
}

test "the pace is unknown with too few peers, or before a day of sales has ended" {
  peers = [sales(-1, 5)]
  expect judge(sales(0, 50), [], usual_group(), departure).status == :unknown
  expect judge(sales(0, 50), peers, Group { ..usual_group(), min_flights: 2 }, departure)
    == Pace { days_before: 0, net: 50, usual_net: none, flights_compared: 1, status: :unknown }
  expect judge(sales(each(2, 5000), 0), peers, usual_group(), departure).status == :unknown
}
