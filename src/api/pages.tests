import server/scenarios
import ./fridays { add_flight, with_fridays }
import ./scenes {
  Sample, add_flights, book, fields, figures, line_of_c, put_group, put_holiday, report,
  with_steady_sales, with_strong_c,
}
import /src/group { Group }
import /src/main { TestFlight, as_analyst, as_manager, put_flight }
import /src/samples { to_boston, to_new_york }

with scenarios

fn listed(query: Str) -> List<Text> {
  json.decode<PacePage>(as_analyst().get("/pace?{query}").body).flights.map(line => line.flight)
}

test "flights on sale are listed by departure, and can be paged and filtered" {
  with_fridays(() => {
    add_flight("mar06", "03-06T12")
    expect put_flight("later", TestFlight { on_sale_at: "2027-03-02T00:00:00Z" }).status() == 201
    expect listed("") == ["mar05", "mar06", "mar12"]
    expect listed("status=ahead") == ["mar05"] and listed("status=unknown") == ["mar06"]
    expect listed("from={as_analyst().get("/pace?limit=2").text_at("next")}") == ["mar12"]

    saturdays = `{"routes":[{"origin":"LHR","destination":"JFK"}],"weekdays":["sat"]}`
    expect as_analyst().get("/pace?group=saturdays").status() == 404
    expect as_manager().put("/groups/saturdays", saturdays).status() == 201
    expect listed("group=saturdays") == ["mar06"]
  })
}

test "the flights on sale are listed with their forecasts, in the same pages as their paces" {
  with_strong_c(() => {
    add_flights([:d, :g])
    first = as_analyst().get("/forecasts?limit=1")
    expect first.json_at("flights")
      == `[{"flight":"c","departs_at":"2027-03-04T21:00:00.000Z","group":null,"strength":1.500,`
        + `"total":{"recorded":40,"unseen":15.000,"to_come":9.000,"forecast":64.000},"unfilled_days":0}]`
    expect first.text_at("next") == as_analyst().get("/pace?limit=1").text_at("next")

    second = as_analyst().get("/forecasts?limit=1&from={first.text_at("next")}")
    expect second.text_at("flights.0.flight") == "d"
      and figures(second, "flights.0.total") == "0, 0, 36, 36"
    expect second.json_at("next") == "null"

    expect as_analyst().get("/forecasts?group=nowhere").status() == 404
    expect as_analyst().get("/forecasts?limit=1&from=nonsense").body == first.body
    for query in ["limit=0", "limit=51"] {
      expect as_analyst().get("/forecasts?{query}").status() == 400
    }
  })
}

test "flights on one page that have the same peers each go by their own fares and min_flights" {
  with_strong_c(() => {
    departs_at = Sample.d.departure()
    only_y = TestFlight { departs_at: "{departs_at}", fares: ["Y"] }
    expect put_flight("only-y", only_y).status() == 201
    expect put_flight("later", TestFlight { departs_at: "{departs_at + 1h}" }).status() == 201

    // The first group by name has A, B, C and only-y. The other has the later flight too.
    put_group("early", Group { routes: [to_new_york], hours: [21] })
    put_group("route", Group { routes: [to_new_york], min_flights: 3 })

    page = as_analyst().get("/forecasts")
    for index, total in ["40, 15, 9, 64", "0, 0, 6, 6", "0, 0, 0, 0"] {
      id = page.text_at("flights.{index}.flight")
      expect as_analyst().get("/flights/{id}/forecast").json_at("compared_with.flights")
        == `["a","b"]`
      expect figures(page, "flights.{index}.total") == total
    }
  })
}

test "the list of forecasts says when one had nothing to go by" {
  with_steady_sales(() => {
    expect line_of_c("/forecasts", ["total.forecast", "unfilled_days"]) == "100 0"

    put_holiday("fair", :c)
    expect line_of_c("/forecasts", ["total.forecast", "unfilled_days"]) == "40 8"
    expect fields(report(:c, "forecast"), ["fares.0.unfilled_days", "fares.1.unfilled_days"])
      == "4 4"
  })
}

// C's group and figures, as each list shows them.
fn lines_of_c(query: Str = "") -> (Text, Text) {
  (
    line_of_c("/pace?{query}", ["group", "status", "usual_net"]),
    line_of_c("/forecasts?{query}", ["group", "total.forecast"]),
  )
}

test "both lists say which group each flight used" {
  with_steady_sales(() => {
    expect lines_of_c() == ("null on_pace 40", "null 100")
    put_group("atlantic", Group { routes: [to_new_york] })
    expect lines_of_c() == ("atlantic on_pace 40", "atlantic 100")

    add_flights([:w])
    book(:w, 160, day: 9)
    put_group("Trial", Group { routes: [to_new_york, to_boston] })
    expect lines_of_c() == ("Trial behind 80", "Trial 64")
    expect lines_of_c("group=atlantic") == ("atlantic on_pace 40", "atlantic 100")
  })
}

test "once a group is deleted, both lists go back to the default one" {
  with_steady_sales(() => {
    put_group("strict", Group { routes: [to_new_york], min_flights: 3 })
    expect lines_of_c() == ("strict unknown null", "strict 40")
    expect line_of_c("/forecasts", ["unfilled_days"]) == "8"

    expect as_manager().delete("/groups/strict").status() == 204
    expect lines_of_c() == ("null on_pace 40", "null 100")
    for path in ["/pace", "/forecasts"] {
      expect as_analyst().get("{path}?group=strict").status() == 404
    }
  })
}
