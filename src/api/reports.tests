import time
import server/scenarios { wait }
import /src/event { Booking, Event, FareEvent, FlightChange }
import /src/main { TestFlight, as_analyst, as_manager, post_events, put_flight, with_server }
import /src/samples { booking, change }

with scenarios

fn latest_point(path: Str) -> curve.Point {
  json.decode<CurveReport>(as_analyst().get(path).body).days.last() else panic("it has no days")
}

test "a flight change shows on both flights' curves, each in its own fare" {
  with_server(() => {
    for id in ["A", "B"] { expect put_flight(id).status() == 201 }
    wait(4h)
    expect post_events([:booking(booking()), :flight_change(change())]).status() == 200

    today = latest_point("/flights/A/curve?fare=Q")
    expect today.days_before == 3 and not today.is_complete
    expect today.to_date
      == curve.Tally { additions: 2, cancellations: 1, net: 1, moved_in: 0, moved_out: 1 }
    expect latest_point("/flights/B/curve").to_date
      == curve.Tally { additions: 1, cancellations: 0, net: 1, moved_in: 1, moved_out: 0 }
    expect latest_point("/flights/B/curve?fare=Q").to_date.net == 0
    expect as_analyst().get("/flights/B/curve?fare=M").status() == 404
    expect as_analyst().get("/flights/C/curve").status() == 404
  })
}

test "a curve is counted from the flight's latest departure time" {
  with_server(() => {
    expect put_flight("A").status() == 201
    expect post_events([:booking(booking())]).status() == 200
    expect put_flight("A", TestFlight { departs_at: "2027-03-07T12:00:00Z" }).status() == 200

    days = json.decode<CurveReport>(as_analyst().get("/flights/A/curve").body).days
    expect days.filter(day => day.on_day.net != 0).map(day => day.days_before) == [7]
  })
}

// Takes a month, a day and an hour of 2027, as in "02-19T12".
fn moment(when: Str) -> Moment { time.parse("2027-{when}:00:00Z") else panic("that's a time") }

fn add_flight(id: Str, when: Str) {
  expect put_flight(id, TestFlight { departs_at: "{moment(when)}" }).status() == 201
}

fn sell(flight: Str, fare: Str, when: Str, count: Int) {
  id = "{flight}-{fare}-{when}"
  passengers = List.filled_by(count, i => Name("p{i}"))
  expect post_events([
    :booking(Booking { id, at: moment(when), booking: id, passengers, flight, fare }),
  ]).status() == 200
}

// Four Fridays, of which two have flown. Ten days out, the first three had sold 4, 7 and 12.
fn with_fridays(scene: fn()) {
  with_server(() => {
    for (id, when) in [
      ("feb19", "02-19T12"),
      ("feb26", "02-26T12"),
      ("mar05", "03-05T12"),
      ("mar12", "03-12T12"),
    ] {
      add_flight(id, when)
    }

    sell("feb19", "Q", "02-09T08", 4)
    sell("feb26", "Q", "02-16T08", 7)
    sell("feb26", "Y", "02-25T08", 90)
    sell("mar05", "Y", "02-23T08", 12)
    scene()
  })
}

fn listed(query: Str) -> List<Text> {
  json.decode<PacePage>(as_analyst().get("/pace?{query}").body).flights.map(line => line.flight)
}

test "a flight that's ahead falls behind once it passes the day of its peers' rush" {
  with_fridays(() => {
    expect as_analyst().get("/flights/mar05/pace").body
      == `{"flight":"mar05","days_before":5,"net":12,"usual_net":5.500,"flights_compared":2,`
        + `"status":"ahead","compared_with":{"group":null,"holidays":[],"flights":["feb19","feb26"]}}`
    wait(96h)
    expect as_analyst().get("/flights/mar05/pace").text_at("status") == "behind"
  })
}

test "flights on sale are listed by departure, and can be paged and filtered" {
  with_fridays(() => {
    add_flight("mar06", "03-06T12")
    expect put_flight("later", TestFlight { on_sale_at: "2027-03-02T00:00:00Z" }).status() == 201
    expect listed("") == ["mar05", "mar06", "mar12"]
    expect listed("status=ahead") == ["mar05"] and listed("status=unknown") == ["mar06"]
    expect listed("from={as_analyst().get("/pace?limit=2").text_at("next")}") == ["mar12"]

    saturdays = `{"routes":[{"origin":"LHR","destination":"JFK"}],"weekdays":["sat"]}`
    expect as_analyst().get("/pace?group=saturdays").status() == 404
    expect as_manager().put("/groups/saturdays", saturdays).status() == 201
    expect listed("group=saturdays") == ["mar06"]
  })
}

test "a new holiday changes what's usual at once" {
  with_fridays(() => {
    half_term = `{"periods":[{"first":"2027-02-15","last":"2027-02-19"}]}`
    expect as_manager().put("/holidays/half-term", half_term).status() == 201
    expect as_analyst().get("/flights/mar05/pace").json_at("usual_net") == "7.000"
    expect as_analyst().get("/flights/feb19/pace").json_at("compared_with.holidays")
      == `["half-term"]`
  })
}

fn close_fare(flight: Str, fare: Str, when: Str) {
  closing = FareEvent { id: "close-{flight}-{fare}", at: moment(when), flight, fare }
  expect post_events([:fare_closed(closing)]).status() == 200
}

test "a fare that closed early is given unseen demand, and its booking curve doesn't change" {
  with_fridays(() => {
    sell("mar05", "Q", "02-01T08", 3)
    recorded = as_analyst().get("/flights/mar05/curve").body
    close_fare("mar05", "Q", "02-02T00")

    report = as_analyst().get("/flights/mar05/demand")
    expect report.json_at("total") == `{"recorded":15,"unseen":5.500,"estimated":20.500}`
    expect report.json_at("fares.0.total") == `{"recorded":12,"unseen":0.000,"estimated":12.000}`
    expect as_analyst().get("/flights/mar05/curve").body == recorded

    // The first day is day 63.
    cheap = as_analyst().get("/flights/mar05/demand/Q")
    expect cheap.json_at("total") == report.json_at("fares.1.total")
    expect cheap.int_at("days.53.days_before") == 10
    expect cheap.json_at("days.52.to_date") == `{"recorded":3,"unseen":0.000,"estimated":3.000}`
    expect cheap.json_at("days.53.to_date") == `{"recorded":3,"unseen":5.500,"estimated":8.500}`
    expect cheap.text_at("days.59.status") == "pending"
    expect as_analyst().get("/flights/mar05/demand/M").status() == 404
  })
}

test "days on which no peer sold the fare are reported as unfilled" {
  with_fridays(() => {
    expect put_flight("feb12", TestFlight { departs_at: "2027-02-12T12:00:00Z", fares: ["Y"] })
        .status()
      == 201
    sell("feb12", "Y", "02-02T08", 1)
    close_fare("mar05", "Q", "02-20T12")
    close_fare("feb26", "Q", "01-01T00")
    close_fare("feb19", "Q", "02-12T12")  // This leaves no peer open on days 6 and 5.

    cheap = as_analyst().get("/flights/mar05/demand/Q")
    expect cheap.json_at("total.unseen") == "4.000" and cheap.int_at("unfilled_days") == 2
  })
}

test "an event from a clock that's ahead counts at once, even on a day that has yet to begin" {
  with_server(() => {
    // A's day 3 begins at 09:02, two minutes from now. B is in the middle of its day 4.
    expect put_flight("A", TestFlight { departs_at: "2027-03-05T09:02:00Z" }).status() == 201
    expect put_flight("B").status() == 201
    at = moment("03-01T09") + 4m
    expect post_events([
      :booking(Booking { ..booking(), flight: "B" }),
      :flight_change(FlightChange { ..change(), at, from: "B", to: "A" }),
    ]).status() == 200

    expect latest_point("/flights/B/curve").to_date.net == 1
    expect latest_point("/flights/A/curve").to_date.net == 1
    expect as_analyst().get("/flights/A/demand").int_at("total.recorded") == 1
    expect as_analyst().get("/flights/A/pace").int_at("days_before") == 5
  })
}
