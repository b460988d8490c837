// Turns what's in the ledger into a flight's pace, demand and forecast. It reads the sales of the
// flight and its peers, and gives them to the modules that do the arithmetic.
import ./availability
import ./comparison { Comparison }
import ./curve
import ./demand
import ./fare_sales { FareSales }
import ./flight { Flight, Name }
import ./forecast { Forecast }
import ./group { FlightCount }
import ./ledger { Ledger }
import ./pace { Pace }
import ./schedule { has_reached }
import ./usual { Usual }

pub fn pace_of(ledger: Ledger, id: Str, flight: Flight, chosen: Comparison, now: Moment) -> Pace {
  claim result.flights_compared <= chosen.peers.size
  claim (result.usual_net is none) == (result.flights_compared < chosen.group.min_flights)
  claim (result.usual_net is none) == (result.status is :unknown)

  // A lone peer is counted if both flights have reached the day, and gives all that's stored for
  // it.
  claim if chosen.peers.size == 1 {
    (peer_id, peer) = chosen.peers[0]
    day = result.days_before
    (result.flights_compared == 1)
        == (has_reached(flight.schedule, day, now) and has_reached(peer.schedule, day, now))
      and if result.usual_net is some(usual_net) {
        usual_net.units == 1000 * curve.seats_held(ledger.stored_holds(peer_id), peer.schedule, day)
      }
  }

  peers = chosen.peers.map(((peer_id, peer)) => sales_of(ledger, peer_id, peer))
  prove if chosen.peers.size == 1 {
    (peer_id, peer) = chosen.peers[0]
    peers == [peers[0]]
      and peers[0].schedule == peer.schedule
      and peers[0].holds == ledger.stored_holds(peer_id)
  }

  pace.judge(sales_of(ledger, id, flight), peers, chosen.group, now)
}

fn sales_of(ledger: Ledger, id: Str, flight: Flight) -> pace.Sales {
  pace.Sales { schedule: flight.schedule, holds: ledger.holds_on(id) }
}

pub fn demand_curves(
  ledger: Ledger,
  id: Str,
  flight: Flight,
  fares: [Name],
  chosen: Comparison,
  now: Moment,
) -> List<demand.Curve> {
  // **All that's stored.** A fare's recorded total is every addition that the ledger has for it.
  claim result.size == fares.size
  claim if ledger.is_valid() and ledger.flights.row(id) == some(flight) {
    every index, fare in fares {
      result[index].fare == fare
        and result[index].total.recorded == ledger.stored_holds(id).count(hold => hold.fare == fare)
    }
  }

  own = sales_by_fare(ledger, id, flight, now)
  peers = PeerSales.of(ledger, chosen, now)
  fares.map(fare => {
    sales = own.get(fare) else panic("the flight sells this fare")
    demand.build(fare, sales, peers.in_fare(fare), chosen.group.min_flights, now)
  })
}

pub fn forecast_of(
  ledger: Ledger,
  id: Str,
  flight: Flight,
  chosen: Comparison,
  edit cache: UsualCache,
  now: Moment,
) -> Forecast {
  // **All that's stored.** A fare's recorded total is every addition that the ledger has for it.
  claim result.fares.size == flight.fares.size
  claim if ledger.is_valid() and ledger.flights.row(id) == some(flight) {
    every index, fare in flight.fares {
      result.fares[index].fare == fare
        and result.fares[index].total.recorded
          == ledger.stored_holds(id).count(hold => hold.fare == fare)
    }
  }

  claim if flight.called_off or flight.schedule.departs_at <= now { result.total.to_come == 0 }

  key = (chosen.peers.map(peer => peer.0), flight.fares.join(" "), chosen.group.min_flights)
  usuals = cache.known.get_or_insert_by(key, () => usual_sales(ledger, flight.fares, chosen, now))
  own = sales_by_fare(ledger, id, flight, now)
  var fares = List<forecast.Fare>()
  for index, name in flight.fares {
    invariant fares.size == index and every done, fare in fares {
      fare.name == flight.fares[done] and own.get(fare.name) == fare.sales
    }

    sales = own.get(name) else panic("the flight sells this fare")
    usual = usuals.get(name) else panic("the cache's key has the flight's fares")
    fares.push(forecast.Fare { name, sales, usual })
  }

  forecast.build(fares, flight.called_off, now)
}

// What's usual in each fare, by peers, fares and `min_flights`. Reading peers takes most of a
// forecast's time, and the flights on a page usually have the same ones. It's only good for one
// ledger at one time, so each request makes its own.
pub type UsualCache { known: Map<(List<Text>, Text, FlightCount), Map<Text, Usual>> = Map() }

pub fn UsualCache.new() -> UsualCache { UsualCache {} }

fn usual_sales(ledger: Ledger, fares: [Name], chosen: Comparison, now: Moment) -> Map<Text, Usual> {
  peers = PeerSales.of(ledger, chosen, now)
  var usuals = Map<Text, Usual>()
  for fare in fares {
    usuals[fare] = Usual.of(peers.in_fare(fare), chosen.group.min_flights, now)
  }

  usuals
}

// The sales of each of a flight's peers, by fare.
type PeerSales { peers: List<Map<Text, FareSales>> }

fn PeerSales.of(ledger: Ledger, chosen: Comparison, now: Moment) -> PeerSales {
  PeerSales { peers: chosen.peers.map(((id, peer)) => sales_by_fare(ledger, id, peer, now)) }
}

// A peer that doesn't sell a fare says nothing about the demand for it, so it's left out.
fn PeerSales.in_fare(self, fare: Str) -> List<FareSales> {
  @peers.filter_map(peer => copy peer.get(fare))
}

fn sales_by_fare(ledger: Ledger, id: Str, flight: Flight, now: Moment) -> Map<Text, FareSales> {
  claim every fare, sold in result {
    sold.schedule == flight.schedule
      and sold.holds == ledger.stored_holds(id).filter(hold => hold.fare == fare)
      and availability.are_apart(sold.closures)
      and availability.are_past(sold.closures, sold.schedule, now)
  }

  claim if ledger.is_valid() and ledger.flights.row(id) == some(flight) {
    every _, sold in result { curve.are_within_sales(sold.holds, sold.schedule) }
  }

  holds = ledger.holds_on(id)
  var sales = Map<Text, FareSales>()
  for fare in flight.fares {
    sales[fare] = FareSales {
      schedule: flight.schedule,
      holds: holds.filter(hold => hold.fare == fare),
      closures: ledger.closures(id, fare, flight.schedule, now),
    }
  }

  sales
}
