// The terms that the claims in recording.stet use, for what an event does and when it's accepted.
part of ledger

spec fn is_listed(key: SeatKey, flight_id: Str, booking: Str, passengers: [Name]) -> Bool {
  key.0 == flight_id and key.1 == booking and any passenger in passengers { key.2 == passenger }
}

spec fn is_moved_once(before: Ledger, after: Ledger, change: FlightChange) -> Bool {
  movement = Movement { at: change.at, is_change: true }
  every key: SeatKey {
    leaves = is_listed(key, change.from, change.booking, change.passengers)
    joins = is_listed(key, change.to, change.booking, change.passengers)
    (not leaves or is_removed_once(before.history(key), after.history(key), movement))
      and (not joins
        or is_added_once(before.history(key), after.history(key), change.fare, movement))
      and (leaves or joins or after.history(key) == before.history(key))
  }
}

spec fn are_added(
  before: Ledger,
  after: Ledger,
  flight_id: Str,
  booking: Str,
  passengers: [Name],
  fare: Str,
  movement: Movement,
) -> Bool {
  every key: SeatKey {
    if is_listed(key, flight_id, booking, passengers) {
      is_added_once(before.history(key), after.history(key), fare, movement)
    } else {
      after.history(key) == before.history(key)
    }
  }
}

spec fn are_removed(
  before: Ledger,
  after: Ledger,
  flight_id: Str,
  booking: Str,
  passengers: [Name],
  movement: Movement,
) -> Bool {
  every key: SeatKey {
    if is_listed(key, flight_id, booking, passengers) {
      is_removed_once(before.history(key), after.history(key), movement)
    } else {
      after.history(key) == before.history(key)
    }
  }
}

spec fn has_changed_seats(before: Ledger, after: Ledger, event: Event) -> Bool {
  match event {
    :booking(sent) => {
      movement = Movement { at: sent.at, is_change: false }
      are_added(before, after, sent.flight, sent.booking, sent.passengers, sent.fare, movement)
    }
    :cancellation(sent) => {
      movement = Movement { at: sent.at, is_change: false }
      are_removed(before, after, sent.flight, sent.booking, sent.passengers, movement)
    }
    :flight_change(change) => is_moved_once(before, after, change)
    :fare_opened(_) | :fare_closed(_) => identical(after.seats, before.seats)
  }
}

spec fn has_changed_fares(before: Ledger, after: Ledger, event: Event) -> Bool {
  match event {
    :fare_opened(sent) | :fare_closed(sent) => {
      key: (Text, Text, Moment) = (sent.flight, sent.fare, sent.at)
      after.fare_changes.row(key) == some(event is :fare_opened(_))
        and after.fare_changes.differs_only_at(before.fare_changes, key)
    }
    :booking(_) | :cancellation(_) | :flight_change(_) =>
      identical(after.fare_changes, before.fare_changes)
  }
}

spec fn Ledger.fits(self, event: Event, now: Moment) -> Bool {
  (at, is_possible) = match event {
    :booking(sent) =>
      (sent.at, @can_add(sent.flight, sent.booking, sent.passengers, sent.fare, sent.at))
    :cancellation(sent) =>
      (sent.at, @can_remove(sent.flight, sent.booking, sent.passengers, sent.at))
    :flight_change(sent) => (sent.at, @can_move(sent))
    :fare_opened(sent) | :fare_closed(sent) => (sent.at, @has_fare(sent.flight, sent.fare))
  }

  is_possible and at <= now + 5m
}

spec fn Ledger.can_put(self, id: Str, flight: Flight) -> Bool {
  Schedule { on_sale_at, departs_at } = flight.schedule
  is_earlier = @flights.row(id) is some(stored) and departs_at < stored.schedule.departs_at
  keeps_fares = if @flights.row(id) is some(stored) {
    every fare in stored.fares { flight.fares.has(fare) }
  } else {
    true
  }

  keeps_fares and every key: SeatKey {
    if key.0 == id {
      every hold in @history(key) {
        on_sale_at <= hold.added.at and (not is_earlier or hold.added.at <= departs_at + 48h)
      }
    }
  }
}

spec fn Ledger.can_add(
  self,
  flight_id: Str,
  booking: Str,
  passengers: [Name],
  fare: Str,
  at: Moment,
) -> Bool {
  @sells(flight_id, fare, at) and @is_in_time(flight_id, at) and every passenger in passengers {
    if @history((flight_id, booking, passenger)).last() is some(hold) {
      hold.removed is some(end) and end.at <= at
    }
  }
}

spec fn Ledger.can_remove(
  self,
  flight_id: Str,
  booking: Str,
  passengers: [Name],
  at: Moment,
) -> Bool {
  @flights.row(flight_id) is not none and every passenger in passengers {
    @history((flight_id, booking, passenger)).last() is some(hold)
      and hold.removed is none
      and hold.added.at <= at
  }
}

spec fn Ledger.can_move(self, change: FlightChange) -> Bool {
  change.from != change.to
    and @can_remove(change.from, change.booking, change.passengers, change.at)
    and @can_add(change.to, change.booking, change.passengers, change.fare, change.at)
}
