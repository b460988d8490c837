// The routes for a flight's estimated demand.
import error
import format { Flat }
import json { Json }
import server/http { Request }
import server/verbs { Verbs }
import ./query_names { OnlyNamesOf }
import ./reports { Basis, GroupQuery, check_has_fare, reading_peers }
import /src/access { Analyst }
import /src/analysis { demand_curves }
import /src/comparison
import /src/demand { Demand }
import /src/flight { Name }
import /src/state { database }

pub fn add_routes(edit router: http.Router<Text>) {
  router.with(reading_peers, group => {
    group.read("GET /flights/:id/demand", show_demand)
    group.read("GET /flights/:id/demand/:fare", show_fare_demand)
  })
}

data FareTotal { fare: Text, total: Demand, unfilled_days: Int }

data DemandReport is Json {
  flight: Text,
  total: Demand,
  fares: List<FareTotal>,
  compared_with: Basis,
}

fn show_demand(
  _: Analyst,
  _: OnlyNamesOf<GroupQuery>,
  request: Request,
  id: Name,
  query: GroupQuery,
) -> DemandReport {
  now = Clock.now()
  database.read(request, state => {
    flight = error.found(state.ledger.flights.get(id))
    chosen = comparison.choose(state, id, flight, query.group, now)
    fares = demand_curves(state.ledger, id, flight, flight.fares, chosen, now).map(built => {
      FareTotal { fare: built.fare, total: built.total, unfilled_days: built.unfilled_days }
    })

    total = demand.total(fares.map(fare => fare.total))
    DemandReport { flight: id, total, fares, compared_with: Basis.of(chosen) }
  })
}

data FareReport is Json { flight: Text, curve: Flat<demand.Curve>, compared_with: Basis }

fn show_fare_demand(
  _: Analyst,
  _: OnlyNamesOf<GroupQuery>,
  request: Request,
  id: Name,
  fare: Name,
  query: GroupQuery,
) -> FareReport {
  now = Clock.now()
  database.read(request, state => {
    flight = error.found(state.ledger.flights.get(id))
    check_has_fare(flight, fare)
    chosen = comparison.choose(state, id, flight, query.group, now)
    built = demand_curves(state.ledger, id, flight, [fare], chosen, now)[0]
    FareReport { flight: id, curve: Flat(built), compared_with: Basis.of(chosen) }
  })
}
