// What the analysts' routes share. Each report is worked out from the ledger when it's asked for,
// so it's never out of date after a late event or a new departure time.
import error
import json { Json }
import server/http
import /src/comparison { Comparison }
import /src/flight { Flight, Name }

// The limits of a route that reads the bookings of many flights.
pub const reading_peers = http.Options { cpu: 20s }

pub data GroupQuery is http.Query { group: Name? }

// What a flight was compared with.
pub data Basis { group: Text?, holidays: List<Text>, flights: List<Text> }
pub Basis is Json { writes_null = true }

pub fn Basis.of(chosen: Comparison) -> Basis {
  Basis {
    group: chosen.group_name,
    holidays: chosen.holidays,
    flights: chosen.peers.map(peer => peer.0),
  }
}

pub fn check_has_fare(flight: Flight, fare: Str) {
  if not flight.has_fare(fare) { fail error.not_found("the flight has no such fare") }
}
