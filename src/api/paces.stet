// The route for one flight's pace.
import error
import format { Flat }
import json { Json }
import server/http { Request }
import server/verbs { Verbs }
import ./query_names { OnlyNamesOf }
import ./reports { Basis, reading_peers }
import /src/access { Analyst }
import /src/analysis { pace_of }
import /src/comparison
import /src/curve
import /src/flight { Name }
import /src/pace { Pace }
import /src/schedule { has_reached }
import /src/state { State, database }

pub fn add_routes(edit router: http.Router<Text>) {
  router.with(reading_peers, group => group.read("GET /flights/:id/pace", show_pace))
}

// An empty `against` is `some(none)`. If it were taken as left out, the reply would be an average
// of flights that weren't asked for.
data FlightPaceQuery is http.Query { group: Name?, against: Name?? }
data PaceReport is Json { flight: Text, pace: Flat<Pace>, compared_with: Basis }

fn show_pace(
  _: Analyst,
  _: OnlyNamesOf<FlightPaceQuery>,
  request: Request,
  id: Name,
  query: FlightPaceQuery,
) -> PaceReport {
  now = Clock.now()
  database.read(request, state => pace_report(state, id, query, now))
}

fn pace_report(state: State, id: Str, query: FlightPaceQuery, now: Moment) -> PaceReport {
  // **No third flight.** With `against`, no other is listed or counted.
  claim if succeeds and query.against is some(named_id) {
    result.pace.value.flights_compared <= result.compared_with.flights.size <= 1
      and every listed in result.compared_with.flights { named_id is some(name) and listed == name }
  }

  // **The same day.** What's usual is the seats that were held on the named flight, as many days
  // before its own departure. There's no figure if it hasn't reached that day, or is called off.
  claim if succeeds and query.against is some(some(named_id)) {
    day = result.pace.value.days_before
    state.ledger.flights.row(named_id) is some(named)
      and state.ledger.flights.row(id) is some(own)
      and if has_reached(own.schedule, day, now)
          and has_reached(named.schedule, day, now)
          and not named.called_off {
            result.pace.value.flights_compared == 1
              and result.pace.value.usual_net is some(usual_net)
              and usual_net.units
                == 1000 * curve.seats_held(state.ledger.stored_holds(named_id), named.schedule, day)
          } else {
            result.pace.value.flights_compared == 0
              and result.pace.value.usual_net is none
              and result.pace.value.status is :unknown
          }
  }

  flight = error.found(state.ledger.flights.get(id))
  chosen = match query.against {
    none => comparison.choose(state, id, flight, query.group, now)
    some(some(named_id)) if named_id != id =>
      comparison.against(state, id, flight, query.group, named_id)
    some(_) => {
      // It's empty, or the flight itself. An error for the group comes first.
      comparison.check_group(state, flight, query.group)
      fail error.with_field(error.bad_request("must be another flight's id"), "against")
    }
  }

  judged = pace_of(state.ledger, id, flight, chosen, now)
  PaceReport { flight: id, pace: Flat(judged), compared_with: Basis.of(chosen) }
}
