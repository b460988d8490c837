// Whether a flight is running ahead of or behind its peers. This goes by recorded bookings alone.
import json { Json }
import ./curve { seats_held }
import ./group { Group }
import ./schedule { Day, Schedule, has_reached }
import ./seat { Hold }

pub data Sales { schedule: Schedule, holds: List<Hold> }

pub type Status = ahead | on_pace | behind | unknown
pub type Average = Decimal(3)

// `usual_net` is none, and the status unknown, if there are too few flights to compare with.
pub data Pace {
  days_before: Int,
  net: Int,
  usual_net: Average?,
  flights_compared: Int,
  status: Status,
}

pub Pace is Json { writes_null = true }

// Compares the flights at the end of the latest day that's over, since part of a day would make a
// flight look slow beside its peers' whole ones.
pub fn judge(flight: Sales, peers: [Sales], group: Group, now: Moment) -> Pace {
  // **The same day.** Every flight is counted at `days_before`, and only if it has got that far.
  claim result.flights_compared == 0 or {
    day = result.days_before
    has_reached(flight.schedule, day, now)
      and result.net == seats_held(flight.holds, flight.schedule, day)
      and result.flights_compared == peers.count(peer => has_reached(peer.schedule, day, now))
  }

  // **No false alarm.** A flight is ahead only of a lower average, and behind only a higher one.
  claim if result.status is :ahead {
    result.net * result.flights_compared > total_held(peers, result.days_before, now)
  }

  claim if result.status is :behind {
    result.net * result.flights_compared < total_held(peers, result.days_before, now)
  }

  days_before = flight.schedule.days_left(now)
  unknown = Pace { days_before, net: 0, usual_net: none, flights_compared: 0, status: :unknown }
  if days_before > flight.schedule.first_day() { return unknown }

  net = curve.to_date(flight.holds, flight.schedule, days_before).net
  (total, count) = peers_on(days_before, peers, now)
  if count < group.min_flights { return Pace { ..unknown, net, flights_compared: count } }

  Pace {
    days_before,
    net,
    usual_net: Average.from_ratio(total, count, :half_even) else panic("an average of counts fits"),
    flights_compared: count,
    status: status_of(net, total, count, group),
  }
}

// Returns the total net bookings of the peers that have completed this day, and how many those are.
fn peers_on(day: Day, peers: [Sales], now: Moment) -> (Int, Int) {
  claim result.0 == total_held(peers, day, now)
  claim result.1 == peers.count(peer => has_reached(peer.schedule, day, now))

  var total = 0, count = 0
  for peer in peers {
    if not peer.schedule.has_completed(day, now) { continue }
    total += curve.to_date(peer.holds, peer.schedule, day).net
    count += 1
  }

  (total, count)
}

// Everything is multiplied by `count`, so that the average isn't rounded.
fn status_of(net: Int, total: Int, count: Int, group: Group) -> Status {
  gap = net * count - total
  is_tolerated = gap.abs() <= count * group.tolerance_bookings
    or gap.abs() * 100 <= total * group.tolerance_percent
  if is_tolerated { :on_pace } else if gap > 0 { :ahead } else { :behind }
}

spec fn total_held(peers: [Sales], day: Int, now: Moment) -> Int {
  peers.sum(peer => if has_reached(peer.schedule, day, now) {
    seats_held(peer.holds, peer.schedule, day)
  } else {
    0
  })
}
