// Values that several modules' tests share.
import random { Rng }
import ./event { Booking, FlightChange }
import ./flight { Flight, Route }
import ./ledger { Ledger }
import ./schedule { Schedule }

pub const departure = Moment.from_seconds(1_804_248_000)  // Friday 2027-03-05, at 12:00 UTC

pub const to_new_york = Route { origin: "LHR", destination: "JFK" }
pub const to_boston = Route { origin: "LHR", destination: "BOS" }

// A flight from London to New York, which is on sale for ten days.
pub fn flight(departs_at: Moment = departure) -> Flight {
  Flight {
    route: to_new_york,
    schedule: Schedule { on_sale_at: departs_at - 240h, departs_at },
    utc_offset: 0,
    fares: ["Y", "Q"],
  }
}

// A ledger with the flights A and B, and no bookings.
pub fn ledger() -> Ledger {
  var ledger = Ledger()
  for id in ["A", "B"] { ledger.put_flight(id, flight()) }
  ledger
}

// Ann and Bo book flight A, five days before it departs.
pub fn booking() -> Booking {
  Booking {
    id: "booked",
    at: departure - 120h,
    booking: "PNR",
    passengers: ["ann", "bo"],
    flight: "A",
    fare: "Q",
  }
}

// Ann changes to flight B a day later.
pub fn change() -> FlightChange {
  FlightChange {
    id: "changed",
    at: departure - 96h,
    booking: "PNR",
    passengers: ["ann"],
    from: "A",
    to: "B",
    fare: "Y",
  }
}

// One of these at random, for the tests that draw their own values.
pub fn pick<T: Copy>(edit rng: Rng, choices: [T]) -> T {
  rng.choice(choices) else panic("there's a choice")
}
