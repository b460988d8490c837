// The routes that analysts read. Each report is worked out from the ledger when it's asked for, so
// it's never out of date after a late event or a new departure time.
import error
import json { Json }
import server/http { Request }
import server/verbs { Verbs }
import /src/access { Analyst }
import /src/curve
import /src/flight { Name }
import /src/state { database }

pub fn add_routes(edit router: http.Router<Text>) {
  router.read("GET /flights/:id/curve", show_curve)
}

data CurveQuery is http.Query { fare: Name? }
data CurveReport is Json { flight: Text, fare: Text?, days: List<curve.Point> }

fn show_curve(_: Analyst, request: Request, id: Name, query: CurveQuery) -> CurveReport {
  now = Clock.now()
  database.read(request, state => {
    flight = error.found(state.ledger.flights.get(id))
    var holds = state.ledger.holds_on(id)
    if query.fare is some(fare) {
      if not flight.has_fare(fare) { fail error.not_found("the flight has no such fare") }
      holds.retain(hold => hold.fare == fare)
    }

    CurveReport { flight: id, fare: query.fare, days: curve.build(holds, flight.schedule, now) }
  })
}
