// The list of flights that have had a passenger, even one who has since left. With it, a search for
// peers needn't read a timetable that goes back further than the bookings. Only this file uses it.
part of ledger

// The flights that depart during a span, and have one of a group's routes, weekdays and hours. None
// of them is called off, or has departed without ever having a passenger.
pub fn Ledger.departures(self, group: Group, span: Span, now: Moment) -> List<(Text, Flight)> {
  claim if @lists_only_booked_flights() {
    every (id, flight) in result { now < flight.schedule.departs_at or @has_addition(id) }
  }

  // A flight that departs just at `now` has departed. A span stops short of its `until`, so the
  // first one has to end a microsecond later to have that flight.
  through_now = Span { from: span.from, until: min(span.until, now + 1us) }
  from_now = Span { from: max(span.from, now), until: span.until }
  var upcoming = departures_in(@flights, group, from_now)
  upcoming.retain(((_, flight)) => now < flight.schedule.departs_at)
  departures_in(@booked_flights, group, through_now) + upcoming
}

// Call this when a passenger is added to a flight.
fn Ledger.mark_booked(edit self, id: Str, flight: Flight) {
  if not @booked_flights.has(id) { @booked_flights.put(id, flight) }
}

// Call this when a flight is sent.
fn Ledger.update_if_booked(edit self, id: Str, flight: Flight) {
  if @booked_flights.has(id) { @booked_flights.put(id, flight) }
}

// Call this for each flight after a start, since the list isn't saved.
pub fn Ledger.restore_if_booked(edit self, id: Str) {
  claim if (old self).lists_only_booked_flights() { @lists_only_booked_flights() }

  if @has_had_passenger(id) and @flights.get(id) is some(flight) { @booked_flights.put(id, flight) }
}

// Whether anyone was ever added to the flight, even if they've since left it.
fn Ledger.has_had_passenger(self, flight_id: Str) -> Bool {
  claim result == @has_addition(flight_id)

  for row in @seats.all().under(flight_id) {
    if not row.value().holds.is_empty() { return true }
  }

  false
}

// This always holds. It does at a start, when the list is empty, and `State.rules` has every change
// keep it.
pub spec fn Ledger.lists_only_booked_flights(self) -> Bool {
  every id: Text { @booked_flights.row(id) is none or @has_addition(id) }
}

pub proof fn empty_list_has_only_booked_flights(ledger: Ledger) {
  require every id: Text { ledger.booked_flights.row(id) is none }
  claim ledger.lists_only_booked_flights()
}

// This holds once a start has restored the list, and every change keeps it.
pub spec fn Ledger.tracks_booked_flights(self) -> Bool {
  @lists_every_booked_flight() and @has_fresh_copies()
}

spec fn Ledger.lists_every_booked_flight(self) -> Bool {
  every key: SeatKey {
    @history(key).size == 0 or @booked_flights.row(key.0) is not none
  }
}

spec fn Ledger.has_fresh_copies(self) -> Bool {
  every id: Text {
    @booked_flights.row(id) is none or @booked_flights.row(id) == @flights.row(id)
  }
}

pub spec fn Ledger.has_addition(self, flight_id: Str) -> Bool {
  any key: SeatKey { key.0 == flight_id and @history(key).size > 0 }
}
