// Whether a flight is running ahead of or behind its peers. This goes by recorded bookings alone.
import json { Json }
import ./curve { seats_held }
import ./group { Group }
import ./schedule { Day, Schedule, cutoff, has_reached }
import ./seat { Hold }

pub data Sales { schedule: Schedule, holds: List<Hold> }

pub type Status = ahead | on_pace | behind | unknown
pub type Average = Decimal(3)

// `usual_net` is none, and the status unknown, if there are too few flights to compare with.
pub data Pace {
  days_before: Int,
  net: Int,
  usual_net: Average?,
  flights_compared: Int,
  status: Status,
}

pub Pace is Json { writes_null = true }

// Compares the flights at the end of the latest day that's over, since part of a day would make a
// flight look slow beside its peers' whole ones.
pub fn judge(flight: Sales, peers: [Sales], group: Group, now: Moment) -> Pace {
  // **The latest day** that's over is the one that's judged.
  claim result.days_before >= 0 and cutoff(flight.schedule, result.days_before) <= now.micros()
  claim result.days_before == 0 or now.micros() < cutoff(flight.schedule, result.days_before - 1)

  // **The same day.** Every flight is counted at `days_before`, and only if it has got that far.
  claim if has_reached(flight.schedule, result.days_before, now) {
    day = result.days_before
    result.net == seats_held(flight.holds, flight.schedule, day)
      and result.flights_compared == peers.count(peer => has_reached(peer.schedule, day, now))
  } else {
    result.net == 0 and result.flights_compared == 0
  }

  // What's usual is their average on that day, to the nearest thousandth.
  claim if result.usual_net is some(usual) {
    error =
      usual.units * result.flights_compared - 1000 * total_held(peers, result.days_before, now)
    2 * error.abs() <= result.flights_compared
  }

  // **Always judged,** if there are enough flights to go by.
  claim (result.status is :unknown) == (result.flights_compared < group.min_flights)
  claim (result.status is :unknown) == (result.usual_net is none)

  // **No missed alarm.** It's on pace just while it's within one of the tolerances.
  claim result.status is :unknown or {
    total = total_held(peers, result.days_before, now)
    count = result.flights_compared
    margin = max(100 * count * group.tolerance_bookings, total * group.tolerance_percent)
    (result.status is :on_pace)
      == (100 * total - margin <= 100 * result.net * count <= 100 * total + margin)
  }

  // **No false alarm.** A flight is ahead only of a lower average, and behind only a higher one.
  claim if result.status is :ahead {
    result.net * result.flights_compared > total_held(peers, result.days_before, now)
  }

  claim if result.status is :behind {
    result.net * result.flights_compared < total_held(peers, result.days_before, now)
  }

  days_before = flight.schedule.days_left(now)
  unknown = Pace { days_before, net: 0, usual_net: none, flights_compared: 0, status: :unknown }
  if days_before > flight.schedule.first_day() { return unknown }

  net = curve.to_date(flight.holds, flight.schedule, days_before).net
  (total, count) = peers_on(days_before, peers, now)
  if count < group.min_flights { return Pace { ..unknown, net, flights_compared: count } }

  // Halves go to the even thousandth here, though every other figure rounds them up. So an average
  // of 40.0625 is shown as 40.062, and as 40.063 in a forecast. The status doesn't depend on it.
  Pace {
    days_before,
    net,
    usual_net: Average.from_ratio(total, count, :half_even) else panic("an average of counts fits"),
    flights_compared: count,
    status: status_of(net, total, count, group),
  }
}

// Returns the total net bookings of the peers that have completed this day, and how many those are.
fn peers_on(day: Day, peers: [Sales], now: Moment) -> (Int, Int) {
  claim result.0 == total_held(peers, day, now)
  claim result.1 == peers.count(peer => has_reached(peer.schedule, day, now))

  var total = 0, count = 0
  for peer in peers {
    if not peer.schedule.has_completed(day, now) { continue }
    total += curve.to_date(peer.holds, peer.schedule, day).net
    count += 1
  }

  (total, count)
}

// Everything is multiplied by `count`, so that the average isn't rounded.
fn status_of(net: Int, total: Int, count: Int, group: Group) -> Status {
  gap = net * count - total
  is_tolerated = gap.abs() <= count * group.tolerance_bookings
    or gap.abs() * 100 <= total * group.tolerance_percent
  if is_tolerated { :on_pace } else if gap > 0 { :ahead } else { :behind }
}

spec fn total_held(peers: [Sales], day: Int, now: Moment) -> Int {
  peers.sum(peer => if has_reached(peer.schedule, day, now) {
    seats_held(peer.holds, peer.schedule, day)
  } else {
    0
  })
}
