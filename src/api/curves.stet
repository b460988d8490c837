// The route for a flight's booking curve.
import error
import json { Json }
import server/http { Request }
import server/verbs { Verbs }
import ./query_names { OnlyNamesOf }
import ./reports { check_has_fare }
import /src/access { Analyst }
import /src/curve
import /src/flight { Name }
import /src/state { database }

pub fn add_routes(edit router: http.Router<Text>) {
  router.read("GET /flights/:id/curve", show_curve)
}

data CurveQuery is http.Query { fare: Name? }
data CurveReport is Json { flight: Text, fare: Text?, days: List<curve.Point> }

fn show_curve(
  _: Analyst,
  _: OnlyNamesOf<CurveQuery>,
  request: Request,
  id: Name,
  query: CurveQuery,
) -> CurveReport {
  now = Clock.now()
  database.read(request, state => {
    flight = error.found(state.ledger.flights.get(id))
    var holds = state.ledger.holds_on(id)
    if query.fare is some(fare) {
      check_has_fare(flight, fare)
      holds.retain(hold => hold.fare == fare)
    }

    CurveReport { flight: id, fare: query.fare, days: curve.build(holds, flight.schedule, now) }
  })
}
