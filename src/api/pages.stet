// The routes that list the flights on sale in pages, with their paces or their forecasts.
import format { Flat }
import json { Json }
import server/http { Request }
import server/store
import server/verbs { Verbs }
import ./query_names { OnlyNamesOf }
import ./reports { reading_peers }
import /src/access { Analyst }
import /src/analysis { UsualCache, forecast_of, pace_of }
import /src/comparison
import /src/flight { Flight, Name }
import /src/forecast { Figures, Strength }
import /src/pace { Pace }
import /src/state { State, database }

pub fn add_routes(edit router: http.Router<Text>) {
  router.with(reading_peers, group => {
    group.read("GET /pace", list_pace)
    group.read("GET /forecasts", list_forecasts)
  })
}

type PageSize = Int where 1 <= it <= 50

data PaceQuery is http.Query {
  status: pace.Status?,
  group: Name?,
  from: Text = "",
  limit: PageSize = 20,
}

data PaceLine { flight: Text, departs_at: Moment, group: Text?, pace: Flat<Pace> }
PaceLine is Json { writes_null = true }

data PacePage { flights: List<PaceLine>, next: Text? }
PacePage is Json { writes_null = true }

// `status` is applied to each page once it's been chosen, so that one request never judges more
// than `limit` flights.
fn list_pace(
  _: Analyst,
  _: OnlyNamesOf<PaceQuery>,
  request: Request,
  query: PaceQuery,
) -> PacePage {
  now = Clock.now()
  database.read(request, state => {
    page = flights_on_sale(state, query.group, query.from, query.limit, now)
    var lines = List<PaceLine>()
    for (id, flight) in page.items {
      chosen = comparison.choose(state, id, flight, query.group, now)
      judged = pace_of(state.ledger, id, flight, chosen, now)
      if query.status is some(wanted) and judged.status != wanted { continue }
      lines.push(PaceLine {
        flight: id,
        departs_at: flight.schedule.departs_at,
        group: chosen.group_name,
        pace: Flat(judged),
      })
    }

    PacePage { flights: lines, next: page.next }
  })
}

data ForecastQuery is http.Query { group: Name?, from: Text = "", limit: PageSize = 20 }

data ForecastLine {
  flight: Text,
  departs_at: Moment,
  group: Text?,
  strength: Strength,
  total: Figures,
  unfilled_days: Int,
}

ForecastLine is Json { writes_null = true }

data ForecastPage { flights: List<ForecastLine>, next: Text? }
ForecastPage is Json { writes_null = true }

fn list_forecasts(
  _: Analyst,
  _: OnlyNamesOf<ForecastQuery>,
  request: Request,
  query: ForecastQuery,
) -> ForecastPage {
  now = Clock.now()
  database.read(request, state => {
    page = flights_on_sale(state, query.group, query.from, query.limit, now)
    var lines = List<ForecastLine>(), cache = UsualCache()
    for (id, flight) in page.items {
      chosen = comparison.choose(state, id, flight, query.group, now, among: :departed)
      built = forecast_of(state.ledger, id, flight, chosen, edit cache, now)
      lines.push(ForecastLine {
        flight: id,
        departs_at: flight.schedule.departs_at,
        group: chosen.group_name,
        strength: built.strength,
        total: built.total,
        unfilled_days: built.fares.sum(part => part.unfilled_days),
      })
    }

    ForecastPage { flights: lines, next: page.next }
  })
}

// A page of the flights that are on sale and not called off, by departure.
fn flights_on_sale(
  state: State,
  wanted_group: Text?,
  from: Str,
  limit: PageSize,
  now: Moment,
) -> store.Page<(Text, Flight)> {
  only_group = if wanted_group is some(name) {
    some(comparison.group_named(state, name))
  } else {
    none
  }

  upcoming = state.ledger.flights.all_by(it => it.departure).after(now)
  upcoming.page<(Text, Flight)>(from, limit, (id, flight) => {
    is_left_out = flight.called_off
      or flight.schedule.on_sale_at > now
      or (only_group is some(group) and not group.has(flight))
    if is_left_out { none } else { (id, flight) }
  })
}
