import server/scenarios
import ./fridays { moment, sell, with_fridays }
import ./scenes { fare_event, send }
import /src/main { TestFlight, as_analyst, put_flight }

with scenarios

fn close_fare(flight: Str, fare: Str, when: Str) {
  send(:fare_closed(fare_event(flight, moment(when), fare)))
}

test "a fare that closed early is given unseen demand, and its booking curve doesn't change" {
  with_fridays(() => {
    sell("mar05", "Q", "02-01T08", 3)
    recorded = as_analyst().get("/flights/mar05/curve").body
    close_fare("mar05", "Q", "02-02T00")

    report = as_analyst().get("/flights/mar05/demand")
    expect report.json_at("total") == `{"recorded":15,"unseen":5.500,"estimated":20.500}`
    expect report.json_at("fares.0.total") == `{"recorded":12,"unseen":0.000,"estimated":12.000}`
    expect as_analyst().get("/flights/mar05/curve").body == recorded

    // The first day is day 63.
    cheap = as_analyst().get("/flights/mar05/demand/Q")
    expect cheap.json_at("total") == report.json_at("fares.1.total")
    expect cheap.int_at("days.53.days_before") == 10
    expect cheap.json_at("days.52.to_date") == `{"recorded":3,"unseen":0.000,"estimated":3.000}`
    expect cheap.json_at("days.53.to_date") == `{"recorded":3,"unseen":5.500,"estimated":8.500}`
    expect cheap.text_at("days.59.status") == "pending"
    expect as_analyst().get("/flights/mar05/demand/M").status() == 404
  })
}

test "days on which no peer sold the fare are reported as unfilled" {
  with_fridays(() => {
    expect put_flight("feb12", TestFlight { departs_at: "2027-02-12T12:00:00Z", fares: ["Y"] })
        .status()
      == 201
    sell("feb12", "Y", "02-02T08", 1)
    close_fare("mar05", "Q", "02-20T12")
    close_fare("feb26", "Q", "01-01T00")
    close_fare("feb19", "Q", "02-12T12")  // This leaves no peer open on days 6 and 5.

    cheap = as_analyst().get("/flights/mar05/demand/Q")
    expect cheap.json_at("total.unseen") == "4.000" and cheap.int_at("unfilled_days") == 2
  })
}
