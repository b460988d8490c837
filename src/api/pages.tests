// The two lists of flights on sale, `/pace` and `/forecasts`.
import server/scenarios
import ./scenes {
  add_flights, book, fields, line_of_c, put_group, put_holiday, report, with_steady_sales,
}
import /src/group { Group }
import /src/main { as_analyst, as_manager }
import /src/samples { to_boston, to_new_york }

with scenarios

test "the list of forecasts says when one had nothing to go by" {
  with_steady_sales(() => {
    expect line_of_c("/forecasts", ["total.forecast", "unfilled_days"]) == "100 0"

    put_holiday("fair", :c)
    expect line_of_c("/forecasts", ["total.forecast", "unfilled_days"]) == "40 8"
    expect fields(report(:c, "forecast"), ["fares.0.unfilled_days", "fares.1.unfilled_days"])
      == "4 4"
  })
}

// C's group and figures, as each list shows them.
fn lines_of_c(query: Str = "") -> (Text, Text) {
  (
    line_of_c("/pace?{query}", ["group", "status", "usual_net"]),
    line_of_c("/forecasts?{query}", ["group", "total.forecast"]),
  )
}

test "both lists say which group each flight used" {
  with_steady_sales(() => {
    expect lines_of_c() == ("null on_pace 40", "null 100")
    put_group("atlantic", Group { routes: [to_new_york] })
    expect lines_of_c() == ("atlantic on_pace 40", "atlantic 100")

    add_flights([:w])
    book(:w, 160, day: 9)
    put_group("Trial", Group { routes: [to_new_york, to_boston] })
    expect lines_of_c() == ("Trial behind 80", "Trial 64")
    expect lines_of_c("group=atlantic") == ("atlantic on_pace 40", "atlantic 100")
  })
}

test "once a group is deleted, both lists go back to the default one" {
  with_steady_sales(() => {
    put_group("strict", Group { routes: [to_new_york], min_flights: 3 })
    expect lines_of_c() == ("strict unknown null", "strict 40")
    expect line_of_c("/forecasts", ["unfilled_days"]) == "8"

    expect as_manager().delete("/groups/strict").status() == 204
    expect lines_of_c() == ("null on_pace 40", "null 100")
    for path in ["/pace", "/forecasts"] {
      expect as_analyst().get("{path}?group=strict").status() == 404
    }
  })
}
