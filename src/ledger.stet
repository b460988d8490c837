// Everything that the feed has reported. Only this module can edit it.
//
// A method that fails may have made some of its edits, so its caller has to let the failure end the
// store's change, which discards them.
part proofs/ledger

import server/store
import ./availability { Closure, FareChange }
import ./event { Event, FareEvent, FlightChange, Passengers }
import ./flight { Flight, Name, Route }
import ./group { Group, weekday_of }
import ./refusal { Refusal }
import ./schedule { Schedule }
import ./seat { Hold, Movement, Seat, is_added_once, is_removed_once }
import ./span { Span }

// How far the feed's clock may be ahead of ours.
const max_clock_skew = 5m

// How long after departure a passenger can still be added. A later booking is likely to be meant
// for another flight with the same id.
const max_lateness = 48h

// A flight, a booking and one of that booking's passengers.
pub type SeatKey = (Text, Text, Text)

// `timetable` is by origin, destination, local weekday, local hour and departure. Each flight is
// also listed with `whichever` as its weekday, its hour or both, for groups that allow them all.
// It leaves out called-off flights, so that a search for peers needn't read a suspended season.
pub data FlightIndexes {
  departure: store.Index<Moment>,
  timetable: store.Index<(Text, Text, Int, Int, Moment)>,
}

const whichever = -1

pub FlightIndexes is store.Indexes<Text, Flight> {
  fn add_keys(edit self, _id: Text, flight: Flight) {
    Route { origin, destination } = flight.route
    @departure.add(flight.schedule.departs_at)
    if flight.called_off { return }

    for weekday in [Int(weekday_of(flight)), whichever] {
      for hour in [Int(flight.local_hour()), whichever] {
        @timetable.add((origin, destination, weekday, hour, flight.schedule.departs_at))
      }
    }
  }
}

// The tables that grow with every event are kept on disk.
pub type Ledger {
  pub readonly flights: store.Table<Text, Flight, store.InMemory, FlightIndexes> = store.Table(),
  pub readonly seats: store.Table<SeatKey, Seat, store.OnDisk> = store.Table(),
  // Whether a fare was open from a moment on, by flight, fare and moment.
  pub readonly fare_changes: store.Table<(Text, Text, Moment), Bool, store.OnDisk> = store.Table(),
  pub readonly events: store.Table<Text, Event, store.OnDisk> = store.Table(),
  // A copy of each flight that has had a passenger, so that a search for peers needn't read a
  // timetable that goes back further than the bookings. Each start fills it again from the seats.
  pub readonly booked_flights: store.Table<Text, Flight, store.Unsaved, FlightIndexes> =
    store.Table(),
}

pub Ledger is store.Tables { may edit }

pub fn Ledger.new() -> Ledger { Ledger {} }

pub fn Ledger.first_departure(self) -> Moment? {
  @flights.all_by(it => it.departure).limit(1).values().first()?.schedule.departs_at
}

// The flights that depart during a span, and have one of a group's routes, weekdays and hours. None
// of them is called off, or has departed without ever having a passenger.
pub fn Ledger.departures(self, group: Group, span: Span, now: Moment) -> List<(Text, Flight)> {
  split = now + 1us
  departures_in(@booked_flights, group, Span { from: span.from, until: min(span.until, split) })
    + departures_in(@flights, group, Span { from: max(span.from, split), until: span.until })
}

fn departures_in(
  flights: store.Table<Text, Flight, any store.Place<Flight>, FlightIndexes>,
  group: Group,
  span: Span,
) -> List<(Text, Flight)> {
  if span.until <= span.from { return [] }

  weekdays = once_each_or_whichever(group.weekdays.map(weekday => Int(weekday)))
  hours = once_each_or_whichever(group.hours.map(hour => Int(hour)))
  var found = List<(Text, Flight)>()
  for route in group.routes {
    for weekday in weekdays {
      for hour in hours {
        found += flights
          .all_by(it => it.timetable)
          .from((route.origin, route.destination, weekday, hour, span.from))
          .before((route.origin, route.destination, weekday, hour, span.until))
          .to_list()
      }
    }
  }

  found
}

fn once_each_or_whichever(allowed: [Int]) -> List<Int> {
  if allowed.is_empty() { [whichever] } else { Set.of(allowed).keys() }
}

pub fn Ledger.holds_on(self, flight_id: Str) -> List<Hold> {
  // **Read once.** It has each of this flight's holds once, and none of another's.
  claim result == @stored_holds(flight_id)
  claim every key: SeatKey {
    key.0 != flight_id or every hold in @history(key) { result.has(hold) }
  }

  claim if @is_valid() {
    every hold in result { @sells(flight_id, hold.fare, hold.added.at) }
  }

  // `to_list` would be simpler to prove, but it makes a page of paces a quarter slower.
  var holds = List<Hold>()
  spec var rows: List<(SeatKey, Seat)> = []
  for row in @seats.all().under(flight_id) {
    invariant identical(holds, rows.flat_map(((_, seat)) => seat.holds))
    invariant every i in 1..rows.size { rows[i - 1].0 < rows[i].0 }
    invariant every (key, seat) in rows {
      key.0 == flight_id and identical(@seats.row(key), some(seat))
    }

    invariant every key: SeatKey {
      if _rest.rows_left().has(key) {
        rows.size == 0 or rows[rows.size - 1].0 < key
      } else if key.0 == flight_id and @seats.row(key) is some(seat) {
        rows.has((key, seat))
      }
    }

    holds.extend(row.value().holds)
    spec rows = rows + [(row.key(), row.value())]
  }

  proof are_the_stored_seats(self, flight_id, rows)
  holds
}

// Whether anyone was ever added to the flight, even if they've since left it.
pub fn Ledger.has_had_passenger(self, flight_id: Str) -> Bool {
  claim result == @has_addition(flight_id)

  for row in @seats.all().under(flight_id) {
    if not row.value().holds.is_empty() { return true }
  }

  false
}

pub fn Ledger.closures(
  self,
  flight_id: Str,
  fare: Str,
  schedule: Schedule,
  now: Moment,
) -> List<Closure> {
  rows = @fare_changes.all().under((flight_id, fare))
  changes = rows.map(row => FareChange { at: row.key().2, is_open: row.value() })
  availability.closures(changes, schedule, now)
}

pub fn Ledger.put_flight(edit self, id: Str, flight: Flight) {
  claim identical(self, Ledger { ..old self, flights: @flights, booked_flights: @booked_flights })
  claim if succeeds {
    @flights.row(id) == some(flight) and @flights.differs_only_at(old @flights, id)
  }

  claim if succeeds and (old self).has_fresh_copies() { @has_fresh_copies() }
  claim succeeds == (old self).can_put(id, flight)

  Schedule { on_sale_at, departs_at } = flight.schedule
  holds = @holds_on(id)
  if holds.any(hold => hold.added.at < on_sale_at) { fail Refusal.before_sales_open }

  if @flights.get(id) is some(stored) {
    if not stored.fares.all(fare => flight.has_fare(fare)) { fail Refusal.fare_removed }

    // A flight that's already stored too early can still be called off, or put back.
    is_earlier = departs_at < stored.schedule.departs_at
    if is_earlier and holds.any(hold => hold.added.at > departs_at + max_lateness) {
      fail Refusal.departs_too_early
    }
  }

  @flights.put(id, flight)
  if @booked_flights.has(id) { @booked_flights.put(id, flight) }
}

// Puts a flight back in `booked_flights` after a start, if it belongs there.
pub fn Ledger.list_if_booked(edit self, id: Str) {
  if @has_had_passenger(id) and @flights.get(id) is some(flight) { @booked_flights.put(id, flight) }
}

// Returns false if the event had been recorded already.
pub fn Ledger.record(edit self, event: Event, now: Moment) -> Bool {
  // **Counted once.** An event is remembered, and another with its id changes nothing.
  claim if succeeds { @events.row(event.id()) == some(event) }
  claim if (old @events).row(event.id()) is some(earlier) {
    identical(self, old self) and succeeds == (earlier == event)
  }

  // **Moved once.** A new flight change moves each of its passengers once, and nobody else.
  claim if succeeds and (old @events).row(event.id()) is none and event is :flight_change(change) {
    is_moved_once(old self, self, change)
  }

  // **Just what was sent.** A new event of any kind does what it says, and nothing else.
  claim if succeeds { result == ((old @events).row(event.id()) is none) }
  claim if succeeds and result {
    has_changed_seats(old self, self, event) and has_changed_fares(old self, self, event)
  }

  claim identical(@flights, old @flights)
  claim if succeeds and (old self).has_fresh_copies() { @has_fresh_copies() }
  claim every id: Text { id == event.id() or @events.row(id) == (old @events).row(id) }

  // **Never turned away.** A new event is accepted just when it fits what's recorded.
  claim if (old @events).row(event.id()) is none { succeeds == (old self).fits(event, now) }

  if @events.get(event.id()) is some(earlier) {
    if earlier != event { fail Refusal.id_reused }
    return false
  }

  // One event with a wrong year would make all of its passengers' later ones out of order.
  if event.at() > now + max_clock_skew { fail Refusal.in_the_future }

  movement = Movement { at: event.at() }
  match event {
    :booking(sent) => @add(sent.flight, sent.booking, sent.passengers, sent.fare, movement)
    :cancellation(sent) => @remove(sent.flight, sent.booking, sent.passengers, movement)
    :flight_change(change) => @move(change)
    :fare_opened(sent) => @set_fare(sent, is_open: true)
    :fare_closed(sent) => @set_fare(sent, is_open: false)
  }

  @events.insert(event.id(), event)
  true
}

fn Ledger.move(edit self, change: FlightChange) {
  claim succeeds == (old self).can_move(change)
  claim if succeeds and (old self).has_fresh_copies() { @has_fresh_copies() }
  claim if succeeds { is_moved_once(old self, self, change) }

  if change.from == change.to { fail Refusal.same_flight }

  movement = Movement { at: change.at, is_change: true }
  @remove(change.from, change.booking, change.passengers, movement)
  @add(change.to, change.booking, change.passengers, change.fare, movement)
}

fn Ledger.add(
  edit self,
  flight_id: Str,
  booking: Str,
  passengers: Passengers,
  fare: Str,
  movement: Movement,
) {
  claim succeeds == (old self).can_add(flight_id, booking, passengers, fare, movement.at)
  claim if succeeds and (old self).has_fresh_copies() { @has_fresh_copies() }
  claim if succeeds {
    are_added(old self, self, flight_id, booking, passengers, fare, movement)
  }

  flight = @flight_with_fare(flight_id, fare)
  if movement.at < flight.schedule.on_sale_at { fail Refusal.before_sales_open }

  if not @booked_flights.has(flight_id) { @booked_flights.put(flight_id, flight) }

  for passenger in passengers {
    key: SeatKey = (flight_id, booking, passenger)
    var seat = @seats.get(key) else Seat()
    seat.add(fare, movement)
    @seats.put(key, seat)
  }

  // This comes last, since any other refusal is given in its place.
  if movement.at > flight.schedule.departs_at + max_lateness { fail Refusal.after_departure }
}

fn Ledger.remove(
  edit self,
  flight_id: Str,
  booking: Str,
  passengers: Passengers,
  movement: Movement,
) {
  claim succeeds == (old self).can_remove(flight_id, booking, passengers, movement.at)
  claim if succeeds {
    are_removed(old self, self, flight_id, booking, passengers, movement)
  }

  if not @flights.has(flight_id) { fail Refusal.unknown_flight }

  for passenger in passengers {
    key: SeatKey = (flight_id, booking, passenger)
    var seat = @seats.get(key) else fail Refusal.not_booked
    seat.remove(movement)
    @seats.put(key, seat)
  }
}

fn Ledger.set_fare(edit self, sent: FareEvent, is_open: Bool) {
  _ = @flight_with_fare(sent.flight, sent.fare)
  @fare_changes.put((sent.flight, sent.fare, sent.at), is_open)
}

fn Ledger.flight_with_fare(self, flight_id: Str, fare: Str) -> Flight {
  flight = @flights.get(flight_id) else fail Refusal.unknown_flight
  if not flight.has_fare(fare) { fail Refusal.unknown_fare }
  flight
}

// Every hold is in a fare of its flight, and began once that was on sale. A report would miss any
// other.
pub spec fn Ledger.is_valid(self) -> Bool {
  every key: SeatKey {
    every hold in @history(key) { @sells(key.0, hold.fare, hold.added.at) }
  }
}

// `booked_flights` has every flight that has had a passenger, and no copy in it is out of date.
pub spec fn Ledger.has_fresh_copies(self) -> Bool {
  (every key: SeatKey {
    @history(key).size == 0 or @booked_flights.row(key.0) is not none
  })
    and every id: Text {
      @booked_flights.row(id) is none or @booked_flights.row(id) == @flights.row(id)
    }
}

pub proof fn new_ledger_is_valid() { claim Ledger().is_valid() }

// Every addition and cancellation that an earlier ledger had is still there, as it was.
pub spec fn Ledger.keeps_history(self, earlier: Ledger) -> Bool {
  every key: SeatKey {
    every index, was in earlier.history(key) {
      @history(key).get(index) is some(hold)
        and hold.fare == was.fare
        and hold.added == was.added
        and (was.removed is none or hold.removed == was.removed)
    }
  }
}

// No addition that an earlier ledger had has become one that's over 48 hours after departure.
pub spec fn Ledger.keeps_additions_in_time(self, earlier: Ledger) -> Bool {
  every key: SeatKey {
    every hold in earlier.history(key) {
      if earlier.is_in_time(key.0, hold.added.at) { @is_in_time(key.0, hold.added.at) }
    }
  }
}

pub spec fn Ledger.stored_holds(self, flight_id: Str) -> [Hold] {
  opaque
  @seats.entries().filter(row => row.0.0 == flight_id).flat_map(((_, seat)) => seat.holds)
}

pub spec fn Ledger.has_addition(self, flight_id: Str) -> Bool {
  any key: SeatKey { key.0 == flight_id and @history(key).size > 0 }
}

spec fn Ledger.history(self, key: SeatKey) -> [Hold] {
  if @seats.row(key) is some(seat) { seat.holds } else { [] }
}

spec fn is_listed(key: SeatKey, flight_id: Str, booking: Str, passengers: [Name]) -> Bool {
  key.0 == flight_id and key.1 == booking and any passenger in passengers { key.2 == passenger }
}

spec fn is_moved_once(before: Ledger, after: Ledger, change: FlightChange) -> Bool {
  movement = Movement { at: change.at, is_change: true }
  every key: SeatKey {
    leaves = is_listed(key, change.from, change.booking, change.passengers)
    joins = is_listed(key, change.to, change.booking, change.passengers)
    (not leaves or is_removed_once(before.history(key), after.history(key), movement))
      and (not joins
        or is_added_once(before.history(key), after.history(key), change.fare, movement))
      and (leaves or joins or after.history(key) == before.history(key))
  }
}

spec fn are_added(
  before: Ledger,
  after: Ledger,
  flight_id: Str,
  booking: Str,
  passengers: [Name],
  fare: Str,
  movement: Movement,
) -> Bool {
  every key: SeatKey {
    if is_listed(key, flight_id, booking, passengers) {
      is_added_once(before.history(key), after.history(key), fare, movement)
    } else {
      after.history(key) == before.history(key)
    }
  }
}

spec fn are_removed(
  before: Ledger,
  after: Ledger,
  flight_id: Str,
  booking: Str,
  passengers: [Name],
  movement: Movement,
) -> Bool {
  every key: SeatKey {
    if is_listed(key, flight_id, booking, passengers) {
      is_removed_once(before.history(key), after.history(key), movement)
    } else {
      after.history(key) == before.history(key)
    }
  }
}

spec fn has_changed_seats(before: Ledger, after: Ledger, event: Event) -> Bool {
  match event {
    :booking(sent) => {
      movement = Movement { at: sent.at, is_change: false }
      are_added(before, after, sent.flight, sent.booking, sent.passengers, sent.fare, movement)
    }
    :cancellation(sent) => {
      movement = Movement { at: sent.at, is_change: false }
      are_removed(before, after, sent.flight, sent.booking, sent.passengers, movement)
    }
    :flight_change(change) => is_moved_once(before, after, change)
    :fare_opened(_) | :fare_closed(_) => identical(after.seats, before.seats)
  }
}

spec fn has_changed_fares(before: Ledger, after: Ledger, event: Event) -> Bool {
  match event {
    :fare_opened(sent) | :fare_closed(sent) => {
      key: (Text, Text, Moment) = (sent.flight, sent.fare, sent.at)
      after.fare_changes.row(key) == some(event is :fare_opened(_))
        and after.fare_changes.differs_only_at(before.fare_changes, key)
    }
    :booking(_) | :cancellation(_) | :flight_change(_) =>
      identical(after.fare_changes, before.fare_changes)
  }
}

spec fn Ledger.fits(self, event: Event, now: Moment) -> Bool {
  (at, is_possible) = match event {
    :booking(sent) =>
      (sent.at, @can_add(sent.flight, sent.booking, sent.passengers, sent.fare, sent.at))
    :cancellation(sent) =>
      (sent.at, @can_remove(sent.flight, sent.booking, sent.passengers, sent.at))
    :flight_change(sent) => (sent.at, @can_move(sent))
    :fare_opened(sent) | :fare_closed(sent) => (sent.at, @has_fare(sent.flight, sent.fare))
  }

  is_possible and at <= now + 5m
}

spec fn Ledger.has_fare(self, flight_id: Str, fare: Str) -> Bool {
  @flights.row(flight_id) is some(flight) and any sold in flight.fares { sold == fare }
}

// The flight has this fare, and its sales had begun by this time.
spec fn Ledger.sells(self, flight_id: Str, fare: Str, at: Moment) -> Bool {
  @has_fare(flight_id, fare)
    and @flights.row(flight_id) is some(flight)
    and flight.schedule.on_sale_at <= at
}

// Older data may have additions that aren't in time, so this is no part of `is_valid`.
spec fn Ledger.is_in_time(self, flight_id: Str, at: Moment) -> Bool {
  @flights.row(flight_id) is some(flight) and at <= flight.schedule.departs_at + 48h
}

spec fn Ledger.can_put(self, id: Str, flight: Flight) -> Bool {
  Schedule { on_sale_at, departs_at } = flight.schedule
  is_earlier = @flights.row(id) is some(stored) and departs_at < stored.schedule.departs_at
  keeps_fares = if @flights.row(id) is some(stored) {
    every fare in stored.fares { flight.fares.has(fare) }
  } else {
    true
  }

  keeps_fares and every key: SeatKey {
    if key.0 == id {
      every hold in @history(key) {
        on_sale_at <= hold.added.at and (not is_earlier or hold.added.at <= departs_at + 48h)
      }
    }
  }
}

spec fn Ledger.can_add(
  self,
  flight_id: Str,
  booking: Str,
  passengers: [Name],
  fare: Str,
  at: Moment,
) -> Bool {
  @sells(flight_id, fare, at) and @is_in_time(flight_id, at) and every passenger in passengers {
    if @history((flight_id, booking, passenger)).last() is some(hold) {
      hold.removed is some(end) and end.at <= at
    }
  }
}

spec fn Ledger.can_remove(
  self,
  flight_id: Str,
  booking: Str,
  passengers: [Name],
  at: Moment,
) -> Bool {
  @flights.row(flight_id) is not none and every passenger in passengers {
    @history((flight_id, booking, passenger)).last() is some(hold)
      and hold.removed is none
      and hold.added.at <= at
  }
}

spec fn Ledger.can_move(self, change: FlightChange) -> Bool {
  change.from != change.to
    and @can_remove(change.from, change.booking, change.passengers, change.at)
    and @can_add(change.to, change.booking, change.passengers, change.fare, change.at)
}
