// Records the feed's flights and events, or refuses them.
part of ledger

// How far the feed's clock may be ahead of ours.
const max_clock_skew = 5m

// How long after departure a passenger can still be added. A later booking is likely to be meant
// for another flight with the same id.
const max_lateness = 48h

pub fn Ledger.put_flight(edit self, id: Str, flight: Flight) {
  claim identical(self, Ledger { ..old self, flights: @flights, booked_flights: @booked_flights })
  claim if succeeds {
    @flights.row(id) == some(flight) and @flights.differs_only_at(old @flights, id)
  }

  claim if succeeds and (old self).tracks_booked_flights() { @tracks_booked_flights() }
  claim if succeeds and (old self).lists_only_booked_flights() { @lists_only_booked_flights() }
  claim succeeds == (old self).can_put(id, flight)

  Schedule { on_sale_at, departs_at } = flight.schedule
  holds = @holds_on(id)
  if holds.any(hold => hold.added.at < on_sale_at) { fail Refusal.before_sales_open }

  if @flights.get(id) is some(stored) {
    if not stored.fares.all(fare => flight.has_fare(fare)) { fail Refusal.fare_removed }

    // A flight that's already stored too early can still be called off, or put back.
    is_earlier = departs_at < stored.schedule.departs_at
    if is_earlier and holds.any(hold => hold.added.at > departs_at + max_lateness) {
      fail Refusal.departs_too_early
    }
  }

  @flights.put(id, flight)
  @update_if_booked(id, flight)
}

// Returns false if the event had been recorded already.
pub fn Ledger.record(edit self, event: Event, now: Moment) -> Bool {
  // **Counted once.** An event is remembered, and another with its id changes nothing.
  claim if succeeds { @events.row(event.id()) == some(event) }
  claim if (old @events).row(event.id()) is some(earlier) {
    identical(self, old self) and succeeds == (earlier == event)
  }

  // **Moved once.** A new flight change moves each of its passengers once, and nobody else.
  claim if succeeds and (old @events).row(event.id()) is none and event is :flight_change(change) {
    is_moved_once(old self, self, change)
  }

  // **Just what was sent.** A new event of any kind does what it says, and nothing else.
  claim if succeeds { result == ((old @events).row(event.id()) is none) }
  claim if succeeds and result {
    has_changed_seats(old self, self, event) and has_changed_fares(old self, self, event)
  }

  claim identical(@flights, old @flights)
  claim if succeeds and (old self).tracks_booked_flights() { @tracks_booked_flights() }
  claim if succeeds and (old self).lists_only_booked_flights() { @lists_only_booked_flights() }
  claim every id: Text { id == event.id() or @events.row(id) == (old @events).row(id) }

  // **Never turned away.** A new event is accepted just when it fits what's recorded.
  claim if (old @events).row(event.id()) is none { succeeds == (old self).fits(event, now) }

  if @events.get(event.id()) is some(earlier) {
    if earlier != event { fail Refusal.id_reused }
    return false
  }

  // One event with a wrong year would make all of its passengers' later ones out of order.
  if event.at() > now + max_clock_skew { fail Refusal.in_the_future }

  movement = Movement { at: event.at() }
  match event {
    :booking(sent) => @add(sent.flight, sent.booking, sent.passengers, sent.fare, movement)
    :cancellation(sent) => @remove(sent.flight, sent.booking, sent.passengers, movement)
    :flight_change(change) => @move(change)
    :fare_opened(sent) => @set_fare(sent, is_open: true)
    :fare_closed(sent) => @set_fare(sent, is_open: false)
  }

  @events.insert(event.id(), event)
  true
}

fn Ledger.move(edit self, change: FlightChange) {
  claim succeeds == (old self).can_move(change)
  claim if succeeds and (old self).tracks_booked_flights() { @tracks_booked_flights() }
  claim if succeeds and (old self).lists_only_booked_flights() { @lists_only_booked_flights() }
  claim if succeeds { is_moved_once(old self, self, change) }

  if change.from == change.to { fail Refusal.same_flight }

  movement = Movement { at: change.at, is_change: true }
  @remove(change.from, change.booking, change.passengers, movement)
  @add(change.to, change.booking, change.passengers, change.fare, movement)
}

fn Ledger.add(
  edit self,
  flight_id: Str,
  booking: Str,
  passengers: Passengers,
  fare: Str,
  movement: Movement,
) {
  claim succeeds == (old self).can_add(flight_id, booking, passengers, fare, movement.at)
  claim if succeeds and (old self).tracks_booked_flights() { @tracks_booked_flights() }
  claim if succeeds and (old self).lists_only_booked_flights() { @lists_only_booked_flights() }
  claim if succeeds {
    are_added(old self, self, flight_id, booking, passengers, fare, movement)
  }

  flight = @flight_with_fare(flight_id, fare)
  if movement.at < flight.schedule.on_sale_at { fail Refusal.before_sales_open }

  @mark_booked(flight_id, flight)

  for passenger in passengers {
    key: SeatKey = (flight_id, booking, passenger)
    var seat = @seats.get(key) else Seat()
    seat.add(fare, movement)
    @seats.put(key, seat)
  }

  // This comes last, since any other refusal is given in its place.
  if movement.at > flight.schedule.departs_at + max_lateness { fail Refusal.after_departure }
}

fn Ledger.remove(
  edit self,
  flight_id: Str,
  booking: Str,
  passengers: Passengers,
  movement: Movement,
) {
  claim succeeds == (old self).can_remove(flight_id, booking, passengers, movement.at)
  claim if succeeds {
    are_removed(old self, self, flight_id, booking, passengers, movement)
  }

  if not @flights.has(flight_id) { fail Refusal.unknown_flight }

  for passenger in passengers {
    key: SeatKey = (flight_id, booking, passenger)
    var seat = @seats.get(key) else fail Refusal.not_booked
    seat.remove(movement)
    @seats.put(key, seat)
  }
}

fn Ledger.set_fare(edit self, sent: FareEvent, is_open: Bool) {
  _ = @flight_with_fare(sent.flight, sent.fare)
  @fare_changes.put((sent.flight, sent.fare, sent.at), is_open)
}

fn Ledger.flight_with_fare(self, flight_id: Str, fare: Str) -> Flight {
  flight = @flights.get(flight_id) else fail Refusal.unknown_flight
  if not flight.has_fare(fare) { fail Refusal.unknown_fare }
  flight
}
