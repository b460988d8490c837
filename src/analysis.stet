// Turns what's in the ledger into a flight's pace, demand and forecast. It reads the sales of the
// flight and its peers, and gives them to the modules that do the arithmetic.
import ./availability
import ./comparison { Comparison }
import ./curve
import ./demand { FareSales }
import ./flight { Flight, Name }
import ./forecast { Forecast }
import ./ledger { Ledger }
import ./pace { Pace }
import ./schedule { has_reached }
import ./usual { Usual }

pub fn pace_of(ledger: Ledger, id: Str, flight: Flight, chosen: Comparison, now: Moment) -> Pace {
  claim result.flights_compared <= chosen.peers.size
  claim (result.usual_net is none) == (result.flights_compared < chosen.group.min_flights)
  claim (result.usual_net is none) == (result.status is :unknown)

  // A lone peer is counted if both flights have reached the day, and gives all that's stored for
  // it.
  claim if chosen.peers.size == 1 {
    (peer_id, peer) = chosen.peers[0]
    day = result.days_before
    (result.flights_compared == 1)
        == (has_reached(flight.schedule, day, now) and has_reached(peer.schedule, day, now))
      and if result.usual_net is some(usual_net) {
        usual_net.units == 1000 * curve.seats_held(ledger.stored_holds(peer_id), peer.schedule, day)
      }
  }

  peers = chosen.peers.map(((peer_id, peer)) => sales_of(ledger, peer_id, peer))
  prove if chosen.peers.size == 1 {
    (peer_id, peer) = chosen.peers[0]
    peers == [peers[0]]
      and peers[0].schedule == peer.schedule
      and peers[0].holds == ledger.stored_holds(peer_id)
  }

  pace.judge(sales_of(ledger, id, flight), peers, chosen.group, now)
}

fn sales_of(ledger: Ledger, id: Str, flight: Flight) -> pace.Sales {
  pace.Sales { schedule: flight.schedule, holds: ledger.holds_on(id) }
}

// A peer that doesn't sell a fare says nothing about the demand for it, so it's left out.
pub fn demand_curves(
  ledger: Ledger,
  id: Str,
  flight: Flight,
  fares: [Name],
  chosen: Comparison,
  now: Moment,
) -> List<demand.Curve> {
  // **All that's stored.** A fare's recorded total is every addition that the ledger has for it.
  claim result.size == fares.size
  claim if ledger.is_valid() and ledger.flights.row(id) == some(flight) {
    every index, fare in fares {
      result[index].fare == fare
        and result[index].total.recorded == ledger.stored_holds(id).count(hold => hold.fare == fare)
    }
  }

  own = sales_by_fare(ledger, id, flight, now)
  peers = chosen.peers.map(((peer_id, peer)) => sales_by_fare(ledger, peer_id, peer, now))
  fares.map(fare => {
    sales = own.get(fare) else panic("the flight sells this fare")
    demand.build(
      fare,
      sales,
      peers.filter_map(peer => copy peer.get(fare)),
      chosen.group.min_flights,
      now,
    )
  })
}

// `usuals` has one for each of the flight's fares.
pub fn forecast_of(
  ledger: Ledger,
  id: Str,
  flight: Flight,
  usuals: [Usual],
  now: Moment,
) -> Forecast {
  // **All that's stored.** A fare's recorded total is every addition that the ledger has for it.
  claim result.fares.size == flight.fares.size
  claim if ledger.is_valid() and ledger.flights.row(id) == some(flight) {
    every index, fare in flight.fares {
      result.fares[index].fare == fare
        and result.fares[index].total.recorded
          == ledger.stored_holds(id).count(hold => hold.fare == fare)
    }
  }

  claim if flight.called_off or flight.schedule.departs_at <= now { result.total.to_come == 0 }

  own = sales_by_fare(ledger, id, flight, now)
  var fares = List<forecast.Fare>()
  for index, name in flight.fares {
    invariant fares.size == index and every done, fare in fares {
      fare.name == flight.fares[done] and own.get(fare.name) == fare.sales
    }

    sales = own.get(name) else panic("the flight sells this fare")
    fares.push(forecast.Fare { name, sales, usual: usuals[index] })
  }

  forecast.build(fares, flight.called_off, now)
}

// What the chosen flights usually sell in each of these fares. A peer that doesn't sell a fare is
// left out of it.
pub fn usual_sales(ledger: Ledger, fares: [Name], chosen: Comparison, now: Moment) -> List<Usual> {
  peers = chosen.peers.map(((peer_id, peer)) => sales_by_fare(ledger, peer_id, peer, now))
  prove every peer in peers {
    every _, sold in peer { availability.are_apart(sold.closures) }
  }

  fares.map(fare => {
    Usual.of(peers.filter_map(peer => copy peer.get(fare)), chosen.group.min_flights, now)
  })
}

fn sales_by_fare(ledger: Ledger, id: Str, flight: Flight, now: Moment) -> Map<Text, FareSales> {
  claim every fare, sold in result {
    sold.schedule == flight.schedule
      and sold.holds == ledger.stored_holds(id).filter(hold => hold.fare == fare)
      and availability.are_apart(sold.closures)
      and availability.are_past(sold.closures, sold.schedule, now)
  }

  claim if ledger.is_valid() and ledger.flights.row(id) == some(flight) {
    every _, sold in result { curve.are_within_sales(sold.holds, sold.schedule) }
  }

  holds = ledger.holds_on(id)
  var sales = Map<Text, FareSales>()
  for fare in flight.fares {
    sales[fare] = FareSales {
      schedule: flight.schedule,
      holds: holds.filter(hold => hold.fare == fare),
      closures: ledger.closures(id, fare, flight.schedule, now),
    }
  }

  sales
}
