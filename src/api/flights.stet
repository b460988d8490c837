// The routes for the timetable.
import error
import json { Json }
import time
import server/http { Request, Response }
import server/verbs { Verbs }
import /src/access { Analyst, Feed }
import /src/flight { Airport, Fares, Flight, Name, Route }
import /src/schedule { Schedule }
import /src/state { database }

pub fn add_routes(edit router: http.Router<Text>) {
  router.write("PUT /flights/:id", put)
  router.read("GET /flights/:id", show)
}

// An RFC 3339 time that remembers the offset that it was written with.
data ZonedTime { moment: Moment, offset: time.Offset }

ZonedTime is Shown {
  fn text(self) -> Text { time.Timestamp.of(@moment).format_with_offset(@offset) }
}

ZonedTime is FromText {
  misfit = "must be a time such as 2027-06-01T08:30:00+01:00"
  fn read(text: Str) -> ZonedTime? {
    (timestamp, offset) = time.Timestamp.parse_zoned(text) catch _ { return none }
    ZonedTime { moment: timestamp.moment(), offset }
  }
}

data FlightJson is Json {
  origin: Airport,
  destination: Airport,
  on_sale_at: Moment,
  departs_at: ZonedTime,
  fares: Fares,
  called_off: Bool = false,
}

fn FlightJson.of(flight: Flight) -> FlightJson {
  FlightJson {
    origin: flight.route.origin,
    destination: flight.route.destination,
    on_sale_at: flight.schedule.on_sale_at,
    departs_at: ZonedTime { moment: flight.schedule.departs_at, offset: flight.utc_offset },
    fares: flight.fares,
    called_off: flight.called_off,
  }
}

fn FlightJson.to_flight(self) -> Flight {
  error.check(
    schedule.is_valid(@on_sale_at, @departs_at.moment),
    "a flight goes on sale before it departs, by at most {schedule.max_days_on_sale} days",
  )

  Flight {
    route: Route { origin: @origin, destination: @destination },
    schedule: Schedule { on_sale_at: @on_sale_at, departs_at: @departs_at.moment },
    utc_offset: @departs_at.offset,
    fares: @fares,
    called_off: @called_off,
  }
}

fn put(feed: Feed, request: Request, id: Name, sent: FlightJson) -> Response {
  flight = sent.to_flight()
  database.write(request, feed.caller, (state, _) => {
    is_new = not state.ledger.flights.has(id)
    state.ledger.put_flight(id, flight) catch refusal { fail refusal.error() }
    http.json_of(if is_new { 201 } else { 200 }, FlightJson.of(flight))
  })
}

fn show(_: Analyst, id: Name) -> FlightJson {
  FlightJson.of(error.found(database.state().ledger.flights.get(id)))
}
