import server/scenarios { wait }
import ./fridays { moment }
import /src/event { Booking, FlightChange }
import /src/main { TestFlight, as_analyst, post_events, put_flight, with_server }
import /src/samples { booking, change }

with scenarios

fn latest_point(path: Str) -> curve.Point {
  json.decode<CurveReport>(as_analyst().get(path).body).days.last() else panic("it has no days")
}

test "a flight change shows on both flights' curves, each in its own fare" {
  with_server(() => {
    for id in ["A", "B"] { expect put_flight(id).status() == 201 }
    wait(4h)
    expect post_events([:booking(booking()), :flight_change(change())]).status() == 200

    today = latest_point("/flights/A/curve?fare=Q")
    expect today.days_before == 3 and not today.is_complete
    expect today.to_date
      == curve.Tally { additions: 2, cancellations: 1, net: 1, moved_in: 0, moved_out: 1 }
    expect latest_point("/flights/B/curve").to_date
      == curve.Tally { additions: 1, cancellations: 0, net: 1, moved_in: 1, moved_out: 0 }
    expect latest_point("/flights/B/curve?fare=Q").to_date.net == 0
    expect as_analyst().get("/flights/B/curve?fare=M").status() == 404
    expect as_analyst().get("/flights/C/curve").status() == 404
  })
}

test "a curve is counted from the flight's latest departure time" {
  with_server(() => {
    expect put_flight("A").status() == 201
    expect post_events([:booking(booking())]).status() == 200
    expect put_flight("A", TestFlight { departs_at: "2027-03-07T12:00:00Z" }).status() == 200

    days = json.decode<CurveReport>(as_analyst().get("/flights/A/curve").body).days
    expect days.filter(day => day.on_day.net != 0).map(day => day.days_before) == [7]
  })
}

test "an event from a clock that's ahead counts at once, even on a day that has yet to begin" {
  with_server(() => {
    // A's day 3 begins at 09:02, two minutes from now. B is in the middle of its day 4.
    expect put_flight("A", TestFlight { departs_at: "2027-03-05T09:02:00Z" }).status() == 201
    expect put_flight("B").status() == 201
    at = moment("03-01T09") + 4m
    expect post_events([
      :booking(Booking { ..booking(), flight: "B" }),
      :flight_change(FlightChange { ..change(), at, from: "B", to: "A" }),
    ]).status() == 200

    expect latest_point("/flights/B/curve").to_date.net == 1
    expect latest_point("/flights/A/curve").to_date.net == 1
    expect as_analyst().get("/flights/A/demand").int_at("total.recorded") == 1
    expect as_analyst().get("/flights/A/pace").int_at("days_before") == 5
  })
}
