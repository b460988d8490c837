// Which flights have had a passenger.
part of ledger

// The flights that depart during a span, and have one of a group's routes, weekdays and hours. None
// of them is called off, or has departed without ever having a passenger.
pub fn Ledger.departures(self, group: Group, span: Span, now: Moment) -> List<(Text, Flight)> {
  split = now + 1us
  departures_in(@booked_flights, group, Span { from: span.from, until: min(span.until, split) })
    + departures_in(@flights, group, Span { from: max(span.from, split), until: span.until })
}

// Puts a flight back in `booked_flights` after a start, if it belongs there.
pub fn Ledger.list_if_booked(edit self, id: Str) {
  if @has_had_passenger(id) and @flights.get(id) is some(flight) { @booked_flights.put(id, flight) }
}

// Whether anyone was ever added to the flight, even if they've since left it.
pub fn Ledger.has_had_passenger(self, flight_id: Str) -> Bool {
  claim result == @has_addition(flight_id)

  for row in @seats.all().under(flight_id) {
    if not row.value().holds.is_empty() { return true }
  }

  false
}

// `booked_flights` has every flight that has had a passenger, and no copy in it is out of date.
pub spec fn Ledger.has_fresh_copies(self) -> Bool {
  (every key: SeatKey {
    @history(key).size == 0 or @booked_flights.row(key.0) is not none
  })
    and every id: Text {
      @booked_flights.row(id) is none or @booked_flights.row(id) == @flights.row(id)
    }
}

pub spec fn Ledger.has_addition(self, flight_id: Str) -> Bool {
  any key: SeatKey { key.0 == flight_id and @history(key).size > 0 }
}
