import ./curve
import ./event { Booking, Cancellation }
import ./samples { booking, change, departure }

fn Ledger.send(edit self, event: Event) -> Bool { @record(event, now: departure) }

fn Ledger.fares_held(self, flight_id: Str) -> List<Text> {
  @holds_on(flight_id).filter(hold => hold.removed is none).map(hold => hold.fare)
}

fn booked() -> Ledger {
  var ledger = samples.ledger()
  expect ledger.send(:booking(booking()))
  ledger
}

test "a flight change moves only its own passengers, however often it's sent" {
  var ledger = booked()
  expect ledger.send(:flight_change(change()))
  expect not ledger.send(:flight_change(change()))
  expect ledger.send(:flight_change(FlightChange { ..change(), id: "again" })) fails :not_booked
  expect ledger.fares_held("A") == ["Q"] and ledger.fares_held("B") == ["Y"]
}

test "an old flight change isn't made again after its passenger has moved back" {
  var ledger = booked()
  back = FlightChange { ..change(), id: "back", at: change().at + 1h, from: "B", to: "A" }
  expect ledger.send(:flight_change(change())) and ledger.send(:flight_change(back))
  expect ledger.send(:flight_change(FlightChange { ..change(), id: "again" })) fails :out_of_order
}

test "one passenger can cancel one flight of a booking" {
  var ledger = booked()
  expect ledger.send(:booking(Booking { ..booking(), id: "return", flight: "B" }))
  cancellation = Cancellation {
    id: "canceled",
    at: departure,
    booking: "PNR",
    passengers: ["bo"],
    flight: "B",
  }

  expect ledger.send(:cancellation(cancellation))
  expect ledger.fares_held("A").size == 2 and ledger.fares_held("B").size == 1
}

test "an event that doesn't fit is refused with its reason" {
  other = Booking { ..booking(), id: "other", booking: "OTHER" }
  cases: List<(Event, Refusal)> = [
    (:booking(Booking { ..other, id: "booked" }), :id_reused),
    (:booking(Booking { ..other, booking: "PNR" }), :already_booked),
    (:booking(Booking { ..other, flight: "C" }), :unknown_flight),
    (:booking(Booking { ..other, fare: "M" }), :unknown_fare),
    (:booking(Booking { ..other, at: departure - 240h - 1ms }), :before_sales_open),
    (:booking(Booking { ..other, at: departure + 5m + 1ms }), :in_the_future),
    (:flight_change(FlightChange { ..change(), to: "A" }), :same_flight),
    (:flight_change(FlightChange { ..change(), from: "C" }), :unknown_flight),
    (:flight_change(FlightChange { ..change(), passengers: ["cy"] }), :not_booked),
  ]

  for (event, reason) in cases {
    var ledger = booked()
    _ = ledger.send(event) catch refusal {
      expect refusal == reason
      continue
    }

    panic("it wasn't refused as {reason}")
  }
}

test "sales can't be moved to after a booking" {
  var ledger = booked()
  ledger.put_flight("A", samples.flight(departure + 120h))
  expect ledger.put_flight("A", samples.flight(departure + 121h)) fails :before_sales_open
}

// Flight A as first sent, but departing this much earlier.
fn earlier_by(time: Duration) -> Flight {
  var flight = samples.flight()
  flight.schedule.departs_at -= time
  flight
}

// Older data may be like this. Its booking is dated 100 hours after its flight departs.
fn stored_too_early() -> Ledger {
  var ledger = booked()
  ledger.flights.put("A", earlier_by(220h))
  ledger
}

test "a stored booking that's long after departure still counts, and is still a duplicate" {
  var ledger = stored_too_early()
  expect not ledger.send(:booking(booking()))
  days = curve.build(ledger.holds_on("A"), earlier_by(220h).schedule, departure)
  expect days.last() is some(day) and day.days_before == 0 and day.on_day.net == 2
}

test "a flight that's stored too early can be called off or put back, but not brought forward" {
  var ledger = stored_too_early()
  expect ledger.put_flight("A", earlier_by(220h + 1s)) fails :departs_too_early
  ledger.put_flight("A", Flight { ..earlier_by(220h), called_off: true })
  ledger.put_flight("A", earlier_by(219h))
  ledger.put_flight("A", samples.flight())
}

test "a passenger who changed onto a flight limits how far it can be brought forward" {
  var ledger = booked()
  expect ledger.send(:flight_change(change()))
  expect ledger.put_flight("B", earlier_by(144h + 1us)) fails :departs_too_early
  ledger.put_flight("B", earlier_by(144h))
  ledger.put_flight("A", earlier_by(168h))
}

test "a fare's changes may arrive in any order, and of two at one instant the later sent stands" {
  var ledger = samples.ledger()
  sample = FareEvent { id: "1", at: departure - 10h, flight: "A", fare: "Q" }
  expect ledger.send(:fare_closed(sample))
  expect ledger.send(:fare_opened(FareEvent { ..sample, id: "2" }))
  expect ledger.send(:fare_closed(FareEvent { ..sample, id: "3", at: departure - 30h }))
  expect not ledger.send(:fare_closed(sample))

  schedule = samples.flight().schedule
  expect ledger.closures("A", "Q", schedule, departure)
    == [Closure { from: departure - 30h, until: departure - 10h }]
  expect ledger.closures("A", "Y", schedule, departure) == []
    and ledger.closures("B", "Q", schedule, departure) == []
  expect ledger.send(:fare_closed(FareEvent { ..sample, id: "4", fare: "M" })) fails :unknown_fare
}

test "an event that's too long after departure is refused for any other reason first" {
  (at, now) = (departure + 49h, departure + 100h)
  late = Booking { ..booking(), id: "late", at, passengers: ["cy"] }
  moved = FlightChange { ..change(), at }
  cases: List<(Event, Refusal)> = [
    (:booking(late), :after_departure),
    (:booking(Booking { ..late, id: "booked" }), :id_reused),
    (:booking(Booking { ..late, at: now + 1h }), :in_the_future),
    (:booking(Booking { ..late, fare: "M" }), :unknown_fare),
    (:booking(Booking { ..late, passengers: ["cy", "ann"] }), :already_booked),
    (:booking(Booking { ..late, passengers: ["cy", "bo"] }), :out_of_order),
    (:flight_change(moved), :after_departure),
    (:flight_change(FlightChange { ..moved, to: "A" }), :same_flight),
    (:flight_change(FlightChange { ..moved, from: "C" }), :unknown_flight),
    (:flight_change(FlightChange { ..moved, passengers: ["ann", "cy"] }), :not_booked),
  ]

  bo_leaves = Cancellation { id: "left", at: now, booking: "PNR", passengers: ["bo"], flight: "A" }
  for (event, reason) in cases {
    var ledger = booked()
    expect ledger.record(:cancellation(bo_leaves), now)
    _ = ledger.record(event, now) catch refusal {
      expect refusal == reason
      continue
    }

    panic("it wasn't refused as {reason}")
  }
}
