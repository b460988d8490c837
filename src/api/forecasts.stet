// The routes for one flight's forecast.
import error
import format { Flat }
import json { Json }
import server/http { Request }
import server/verbs { Verbs }
import ./query_names { OnlyNamesOf }
import ./reports { Basis, GroupQuery, check_has_fare, reading_peers }
import /src/access { Analyst }
import /src/analysis { UsualCache, forecast_of }
import /src/comparison
import /src/flight { Flight, Name }
import /src/forecast { Figures, Forecast, Strength }
import /src/state { State, database }

pub fn add_routes(edit router: http.Router<Text>) {
  router.with(reading_peers, group => {
    group.read("GET /flights/:id/forecast", show_forecast)
    group.read("GET /flights/:id/forecast/:fare", show_fare_forecast)
  })
}

data FareForecast { fare: Text, total: Figures, unfilled_days: Int }

data ForecastReport is Json {
  flight: Text,
  strength: Strength,
  total: Figures,
  fares: List<FareForecast>,
  compared_with: Basis,
}

fn show_forecast(
  _: Analyst,
  _: OnlyNamesOf<GroupQuery>,
  request: Request,
  id: Name,
  query: GroupQuery,
) -> ForecastReport {
  now = Clock.now()
  database.read(request, state => {
    flight = error.found(state.ledger.flights.get(id))
    (built, compared_with) = forecast_with_basis(state, id, flight, query.group, now)
    ForecastReport {
      flight: id,
      strength: built.strength,
      total: built.total,
      fares: built.fares.map(part => {
        FareForecast { fare: part.fare, total: part.total, unfilled_days: part.unfilled_days }
      }),
      compared_with,
    }
  })
}

data FareForecastReport is Json {
  flight: Text,
  strength: Strength,
  curve: Flat<forecast.Curve>,
  compared_with: Basis,
}

fn show_fare_forecast(
  _: Analyst,
  _: OnlyNamesOf<GroupQuery>,
  request: Request,
  id: Name,
  fare: Name,
  query: GroupQuery,
) -> FareForecastReport {
  now = Clock.now()
  database.read(request, state => {
    flight = error.found(state.ledger.flights.get(id))
    check_has_fare(flight, fare)
    (built, compared_with) = forecast_with_basis(state, id, flight, query.group, now)
    wanted =
      built.fares.first_where(part => part.fare == fare) else panic("the flight sells this fare")
    FareForecastReport { flight: id, strength: built.strength, curve: Flat(wanted), compared_with }
  })
}

fn forecast_with_basis(
  state: State,
  id: Str,
  flight: Flight,
  wanted_group: Text?,
  now: Moment,
) -> (Forecast, Basis) {
  chosen = comparison.choose(state, id, flight, wanted_group, now, among: :departed)
  var cache = UsualCache()
  (forecast_of(state.ledger, id, flight, chosen, edit cache, now), Basis.of(chosen))
}
