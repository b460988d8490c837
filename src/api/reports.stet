// The routes that analysts read. Each report is worked out from the ledger when it's asked for, so
// it's never out of date after a late event or a new departure time.
import error
import format { Flat }
import json { Json }
import server/http { Request }
import server/store
import server/verbs { Verbs }
import ./query_names { OnlyNamesOf }
import /src/access { Analyst }
import /src/analysis { demand_curves, forecast_of, pace_of, usual_sales }
import /src/comparison { Comparison }
import /src/curve
import /src/demand { Demand }
import /src/flight { Flight, Name }
import /src/forecast { Figures, Strength }
import /src/group { FlightCount }
import /src/pace { Pace }
import /src/schedule { has_reached }
import /src/state { State, database }
import /src/usual { Usual }

pub fn add_routes(edit router: http.Router<Text>) {
  router.read("GET /flights/:id/curve", show_curve)

  // These read the bookings of many flights.
  router.with(http.Options { cpu: 20s }, group => {
    group.read("GET /flights/:id/pace", show_pace)
    group.read("GET /pace", list_pace)
    group.read("GET /flights/:id/demand", show_demand)
    group.read("GET /flights/:id/demand/:fare", show_fare_demand)
    group.read("GET /flights/:id/forecast", show_forecast)
    group.read("GET /flights/:id/forecast/:fare", show_fare_forecast)
    group.read("GET /forecasts", list_forecasts)
  })
}

data CurveQuery is http.Query { fare: Name? }
data CurveReport is Json { flight: Text, fare: Text?, days: List<curve.Point> }

fn show_curve(
  _: Analyst,
  _: OnlyNamesOf<CurveQuery>,
  request: Request,
  id: Name,
  query: CurveQuery,
) -> CurveReport {
  now = Clock.now()
  database.read(request, state => {
    flight = error.found(state.ledger.flights.get(id))
    var holds = state.ledger.holds_on(id)
    if query.fare is some(fare) {
      check_has_fare(flight, fare)
      holds.retain(hold => hold.fare == fare)
    }

    CurveReport { flight: id, fare: query.fare, days: curve.build(holds, flight.schedule, now) }
  })
}

// What a flight was compared with.
data Basis { group: Text?, holidays: List<Text>, flights: List<Text> }
Basis is Json { writes_null = true }

fn Basis.of(chosen: Comparison) -> Basis {
  Basis {
    group: chosen.group_name,
    holidays: chosen.holidays,
    flights: chosen.peers.map(peer => peer.0),
  }
}

// An empty `against` is `some(none)`. If it were taken as left out, the reply would be an average
// of flights that weren't asked for.
data FlightPaceQuery is http.Query { group: Name?, against: Name?? }
data PaceReport is Json { flight: Text, pace: Flat<Pace>, compared_with: Basis }

fn show_pace(
  _: Analyst,
  _: OnlyNamesOf<FlightPaceQuery>,
  request: Request,
  id: Name,
  query: FlightPaceQuery,
) -> PaceReport {
  now = Clock.now()
  database.read(request, state => pace_report(state, id, query, now))
}

fn pace_report(state: State, id: Str, query: FlightPaceQuery, now: Moment) -> PaceReport {
  // **No third flight.** With `against`, no other is listed or counted.
  claim if succeeds and query.against is some(named_id) {
    result.pace.value.flights_compared <= result.compared_with.flights.size <= 1
      and every listed in result.compared_with.flights { named_id is some(name) and listed == name }
  }

  // **The same day.** What's usual is the seats that were held on the named flight, as many days
  // before its own departure. There's no figure if it hasn't reached that day, or is called off.
  claim if succeeds and query.against is some(some(named_id)) {
    day = result.pace.value.days_before
    state.ledger.flights.row(named_id) is some(named)
      and state.ledger.flights.row(id) is some(own)
      and if has_reached(own.schedule, day, now)
          and has_reached(named.schedule, day, now)
          and not named.called_off {
            result.pace.value.flights_compared == 1
              and result.pace.value.usual_net is some(usual_net)
              and usual_net.units
                == 1000 * curve.seats_held(state.ledger.stored_holds(named_id), named.schedule, day)
          } else {
            result.pace.value.flights_compared == 0
              and result.pace.value.usual_net is none
              and result.pace.value.status is :unknown
          }
  }

  flight = error.found(state.ledger.flights.get(id))
  chosen = match query.against {
    none => comparison.choose(state, id, flight, query.group, now)
    some(named_id) => comparison.against(state, id, flight, query.group, named_id else "")
  }

  judged = pace_of(state.ledger, id, flight, chosen, now)
  PaceReport { flight: id, pace: Flat(judged), compared_with: Basis.of(chosen) }
}

type PageSize = Int where 1 <= it <= 50

data PaceQuery is http.Query {
  status: pace.Status?,
  group: Name?,
  from: Text = "",
  limit: PageSize = 20,
}

data PaceLine { flight: Text, departs_at: Moment, group: Text?, pace: Flat<Pace> }
PaceLine is Json { writes_null = true }

data PacePage { flights: List<PaceLine>, next: Text? }
PacePage is Json { writes_null = true }

// `status` is applied to each page once it's been chosen, so that one request never judges more
// than `limit` flights.
fn list_pace(
  _: Analyst,
  _: OnlyNamesOf<PaceQuery>,
  request: Request,
  query: PaceQuery,
) -> PacePage {
  now = Clock.now()
  database.read(request, state => {
    page = flights_on_sale(state, query.group, query.from, query.limit, now)
    var lines = List<PaceLine>()
    for (id, flight) in page.items {
      chosen = comparison.choose(state, id, flight, query.group, now)
      judged = pace_of(state.ledger, id, flight, chosen, now)
      if query.status is some(wanted) and judged.status != wanted { continue }
      lines.push(PaceLine {
        flight: id,
        departs_at: flight.schedule.departs_at,
        group: chosen.group_name,
        pace: Flat(judged),
      })
    }

    PacePage { flights: lines, next: page.next }
  })
}

// A page of the flights that are on sale and not called off, by departure.
fn flights_on_sale(
  state: State,
  wanted_group: Text?,
  from: Str,
  limit: PageSize,
  now: Moment,
) -> store.Page<(Text, Flight)> {
  only_group = if wanted_group is some(name) {
    some(comparison.group_named(state, name))
  } else {
    none
  }

  upcoming = state.ledger.flights.all_by(it => it.departure).after(now)
  upcoming.page<(Text, Flight)>(from, limit, (id, flight) => {
    is_left_out = flight.called_off
      or flight.schedule.on_sale_at > now
      or (only_group is some(group) and not group.has(flight))
    if is_left_out { none } else { (id, flight) }
  })
}

data GroupQuery is http.Query { group: Name? }
data FareTotal { fare: Text, total: Demand, unfilled_days: Int }

data DemandReport is Json {
  flight: Text,
  total: Demand,
  fares: List<FareTotal>,
  compared_with: Basis,
}

fn show_demand(
  _: Analyst,
  _: OnlyNamesOf<GroupQuery>,
  request: Request,
  id: Name,
  query: GroupQuery,
) -> DemandReport {
  now = Clock.now()
  database.read(request, state => {
    flight = error.found(state.ledger.flights.get(id))
    chosen = comparison.choose(state, id, flight, query.group, now)
    fares = demand_curves(state.ledger, id, flight, flight.fares, chosen, now).map(built => {
      FareTotal { fare: built.fare, total: built.total, unfilled_days: built.unfilled_days }
    })

    total = demand.total(fares.map(fare => fare.total))
    DemandReport { flight: id, total, fares, compared_with: Basis.of(chosen) }
  })
}

data FareReport is Json { flight: Text, curve: Flat<demand.Curve>, compared_with: Basis }

fn show_fare_demand(
  _: Analyst,
  _: OnlyNamesOf<GroupQuery>,
  request: Request,
  id: Name,
  fare: Name,
  query: GroupQuery,
) -> FareReport {
  now = Clock.now()
  database.read(request, state => {
    flight = error.found(state.ledger.flights.get(id))
    check_has_fare(flight, fare)
    chosen = comparison.choose(state, id, flight, query.group, now)
    built = demand_curves(state.ledger, id, flight, [fare], chosen, now)[0]
    FareReport { flight: id, curve: Flat(built), compared_with: Basis.of(chosen) }
  })
}

fn check_has_fare(flight: Flight, fare: Str) {
  if not flight.has_fare(fare) { fail error.not_found("the flight has no such fare") }
}

data FareForecast { fare: Text, total: Figures, unfilled_days: Int }

data ForecastReport is Json {
  flight: Text,
  strength: Strength,
  total: Figures,
  fares: List<FareForecast>,
  compared_with: Basis,
}

fn show_forecast(
  _: Analyst,
  _: OnlyNamesOf<GroupQuery>,
  request: Request,
  id: Name,
  query: GroupQuery,
) -> ForecastReport {
  now = Clock.now()
  database.read(request, state => {
    flight = error.found(state.ledger.flights.get(id))
    chosen = comparison.choose(state, id, flight, query.group, now, among: :departed)
    usuals = usual_sales(state.ledger, flight.fares, chosen, now)
    built = forecast_of(state.ledger, id, flight, usuals, now)
    ForecastReport {
      flight: id,
      strength: built.strength,
      total: built.total,
      fares: built.fares.map(part => {
        FareForecast { fare: part.fare, total: part.total, unfilled_days: part.unfilled_days }
      }),
      compared_with: Basis.of(chosen),
    }
  })
}

data FareForecastReport is Json {
  flight: Text,
  strength: Strength,
  curve: Flat<forecast.Curve>,
  compared_with: Basis,
}

fn show_fare_forecast(
  _: Analyst,
  _: OnlyNamesOf<GroupQuery>,
  request: Request,
  id: Name,
  fare: Name,
  query: GroupQuery,
) -> FareForecastReport {
  now = Clock.now()
  database.read(request, state => {
    flight = error.found(state.ledger.flights.get(id))
    check_has_fare(flight, fare)
    chosen = comparison.choose(state, id, flight, query.group, now, among: :departed)
    usuals = usual_sales(state.ledger, flight.fares, chosen, now)
    built = forecast_of(state.ledger, id, flight, usuals, now)
    wanted =
      built.fares.first_where(part => part.fare == fare) else panic("the flight sells this fare")
    FareForecastReport {
      flight: id,
      strength: built.strength,
      curve: Flat(wanted),
      compared_with: Basis.of(chosen),
    }
  })
}

data ForecastQuery is http.Query { group: Name?, from: Text = "", limit: PageSize = 20 }

data ForecastLine {
  flight: Text,
  departs_at: Moment,
  group: Text?,
  strength: Strength,
  total: Figures,
  unfilled_days: Int,
}

ForecastLine is Json { writes_null = true }

data ForecastPage { flights: List<ForecastLine>, next: Text? }
ForecastPage is Json { writes_null = true }

fn list_forecasts(
  _: Analyst,
  _: OnlyNamesOf<ForecastQuery>,
  request: Request,
  query: ForecastQuery,
) -> ForecastPage {
  now = Clock.now()
  database.read(request, state => {
    page = flights_on_sale(state, query.group, query.from, query.limit, now)

    // Reading peers takes most of the time, and a group's flights on sale usually have the same
    // ones.
    var known = Map<(List<Text>, Text, FlightCount), List<Usual>>()
    var lines = List<ForecastLine>()
    for (id, flight) in page.items {
      chosen = comparison.choose(state, id, flight, query.group, now, among: :departed)
      key = (chosen.peers.map(peer => peer.0), flight.fares.join(" "), chosen.group.min_flights)
      usuals =
        known.get_or_insert_by(key, () => usual_sales(state.ledger, flight.fares, chosen, now))
      built = forecast_of(state.ledger, id, flight, usuals, now)
      lines.push(ForecastLine {
        flight: id,
        departs_at: flight.schedule.departs_at,
        group: chosen.group_name,
        strength: built.strength,
        total: built.total,
        unfilled_days: built.fares.sum(part => part.unfilled_days),
      })
    }

    ForecastPage { flights: lines, next: page.next }
  })
}
