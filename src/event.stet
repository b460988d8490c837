// What the reservation feed reports.
import json { Json }
import ./flight { Name }

pub type Event =
  | booking(Booking)
  | cancellation(Cancellation)
  | flight_change(FlightChange)
  | fare_opened(FareEvent)
  | fare_closed(FareEvent)

pub Event is Json { tag = :member("type") }

// Each passenger's name or number within their booking.
pub type Passengers = List<Name>
  where 1 <= it.size <= 1000 and Set.of(it).size == it.size,
    "must be 1 to 1000 different passengers"

pub data Booking {
  id: Name,
  at: Moment,
  booking: Name,
  passengers: Passengers,
  flight: Name,
  fare: Name,
}

pub data Cancellation { id: Name, at: Moment, booking: Name, passengers: Passengers, flight: Name }

// `fare` is the one that the passengers have on their new flight.
pub data FlightChange {
  id: Name,
  at: Moment,
  booking: Name,
  passengers: Passengers,
  from: Name,
  to: Name,
  fare: Name,
}

pub data FareEvent { id: Name, at: Moment, flight: Name, fare: Name }

// An event is stored just as the feed sent it.
pub Booking is Json
pub Cancellation is Json
pub FlightChange is Json
pub FareEvent is Json

pub fn Event.id(self) -> Str {
  match self {
    :booking(booking) => booking.id
    :cancellation(cancellation) => cancellation.id
    :flight_change(change) => change.id
    :fare_opened(change) | :fare_closed(change) => change.id
  }
}

pub fn Event.at(self) -> Moment {
  match self {
    :booking(booking) => booking.at
    :cancellation(cancellation) => cancellation.at
    :flight_change(change) => change.at
    :fare_opened(change) | :fare_closed(change) => change.at
  }
}

pub fn Event.passenger_count(self) -> Int {
  match self {
    :booking(booking) => booking.passengers.size
    :cancellation(cancellation) => cancellation.passengers.size
    :flight_change(change) => change.passengers.size
    :fare_opened(_) | :fare_closed(_) => 0
  }
}
