// Everything that the feed has reported. Only this module can edit it.
//
// A method that fails may have made some of its edits, so its caller has to let the failure end the
// store's change, which discards them.
part ledger/booked_flights, ledger/recording, ledger/recording_specs, proofs/ledger

import server/store
import ./availability { Closure, FareChange }
import ./event { Event, FareEvent, FlightChange, Passengers }
import ./flight { Flight, Name }
import ./group { Group }
import ./refusal { Refusal }
import ./schedule { Schedule }
import ./seat { Hold, Movement, Seat, is_added_once, is_removed_once }
import ./span { Span }
import ./timetable { FlightIndexes, departures_in }

// A flight, a booking and one of that booking's passengers.
pub type SeatKey = (Text, Text, Text)

// The tables that grow with every event are kept on disk.
pub type Ledger {
  pub readonly flights: store.Table<Text, Flight, store.InMemory, FlightIndexes> = store.Table(),
  pub readonly seats: store.Table<SeatKey, Seat, store.OnDisk> = store.Table(),
  // Whether a fare was open from a moment on, by flight, fare and moment.
  pub readonly fare_changes: store.Table<(Text, Text, Moment), Bool, store.OnDisk> = store.Table(),
  pub readonly events: store.Table<Text, Event, store.OnDisk> = store.Table(),
  // A copy of each flight that has had a passenger, which ledger/booked_flights.stet keeps.
  pub readonly booked_flights: store.Table<Text, Flight, store.Unsaved, FlightIndexes> =
    store.Table(),
}

pub Ledger is store.Tables { may edit }

pub fn Ledger.new() -> Ledger { Ledger {} }

pub fn Ledger.first_departure(self) -> Moment? {
  @flights.all_by(it => it.departure).limit(1).values().first()?.schedule.departs_at
}

pub fn Ledger.holds_on(self, flight_id: Str) -> List<Hold> {
  // **Read once.** It has each of this flight's holds once, and none of another's.
  claim result == @stored_holds(flight_id)

  // This follows from that, but `stored_holds` is opaque, and `put_flight`'s proof goes seat by
  // seat.
  claim every key: SeatKey {
    key.0 != flight_id or every hold in @history(key) { result.has(hold) }
  }

  claim if @is_valid() {
    every hold in result { @sells(flight_id, hold.fare, hold.added.at) }
  }

  // `to_list` would be simpler to prove, but it makes a page of paces a quarter slower.
  var holds = List<Hold>()
  spec var rows: List<(SeatKey, Seat)> = []
  for row in @seats.all().under(flight_id) {
    invariant identical(holds, rows.flat_map(((_, seat)) => seat.holds))
    invariant every i in 1..rows.size { rows[i - 1].0 < rows[i].0 }
    invariant every (key, seat) in rows {
      key.0 == flight_id and identical(@seats.row(key), some(seat))
    }

    invariant every key: SeatKey {
      if _rest.rows_left().has(key) {
        rows.size == 0 or rows[rows.size - 1].0 < key
      } else if key.0 == flight_id and @seats.row(key) is some(seat) {
        rows.has((key, seat))
      }
    }

    holds.extend(row.value().holds)
    spec rows = rows + [(row.key(), row.value())]
  }

  proof are_the_stored_seats(self, flight_id, rows)
  holds
}

pub fn Ledger.closures(
  self,
  flight_id: Str,
  fare: Str,
  schedule: Schedule,
  now: Moment,
) -> List<Closure> {
  rows = @fare_changes.all().under((flight_id, fare))
  changes = rows.map(row => FareChange { at: row.key().2, is_open: row.value() })
  availability.closures(changes, schedule, now)
}

// Every hold is in a fare of its flight, and began once that was on sale. A report would miss any
// other.
pub spec fn Ledger.is_valid(self) -> Bool {
  every key: SeatKey {
    every hold in @history(key) { @sells(key.0, hold.fare, hold.added.at) }
  }
}

pub proof fn new_ledger_is_valid() { claim Ledger().is_valid() }

// Every addition and cancellation that an earlier ledger had is still there, as it was.
pub spec fn Ledger.keeps_history(self, earlier: Ledger) -> Bool {
  every key: SeatKey {
    every index, was in earlier.history(key) {
      @history(key).get(index) is some(hold)
        and hold.fare == was.fare
        and hold.added == was.added
        and (was.removed is none or hold.removed == was.removed)
    }
  }
}

// No addition that an earlier ledger had has become one that's over 48 hours after departure.
pub spec fn Ledger.keeps_additions_in_time(self, earlier: Ledger) -> Bool {
  every key: SeatKey {
    every hold in earlier.history(key) {
      if earlier.is_in_time(key.0, hold.added.at) { @is_in_time(key.0, hold.added.at) }
    }
  }
}

pub spec fn Ledger.stored_holds(self, flight_id: Str) -> [Hold] {
  opaque
  @seats.entries().filter(row => row.0.0 == flight_id).flat_map(((_, seat)) => seat.holds)
}

spec fn Ledger.history(self, key: SeatKey) -> [Hold] {
  if @seats.row(key) is some(seat) { seat.holds } else { [] }
}

spec fn Ledger.has_fare(self, flight_id: Str, fare: Str) -> Bool {
  @flights.row(flight_id) is some(flight) and any sold in flight.fares { sold == fare }
}

// The flight has this fare, and its sales had begun by this time.
spec fn Ledger.sells(self, flight_id: Str, fare: Str, at: Moment) -> Bool {
  @has_fare(flight_id, fare)
    and @flights.row(flight_id) is some(flight)
    and flight.schedule.on_sale_at <= at
}

// Older data may have additions that aren't in time, so this is no part of `is_valid`.
spec fn Ledger.is_in_time(self, flight_id: Str, at: Moment) -> Bool {
  @flights.row(flight_id) is some(flight) and at <= flight.schedule.departs_at + 48h
}
