// Chooses the flights that a flight is compared with, which are called its peers.
import error
import ./flight { Flight }
import ./group { Group, Holiday, Weekday, times_around, weekday_of }
import ./span { Span, overlap }
import ./state { State }

// `group_name` is none if the flight is in no manager's group, and so has the default one.
pub data Comparison {
  group_name: Text?,
  group: Group,
  holidays: List<Text>,
  peers: List<(Text, Flight)>,
}

// The flights that peers are chosen from. Pace and demand can use any that has reached this one's
// latest day, but a forecast needs its peers' days right up to departure.
pub type Among = as_far_along | departed

fn Among.latest_departure(self, flight: Flight, now: Moment) -> Moment {
  match self {
    :as_far_along => now + 24h * flight.schedule.days_left(now)
    :departed => now
  }
}

pub fn choose(
  state: State,
  id: Str,
  flight: Flight,
  wanted_group: Text?,
  now: Moment,
  among: Among = :as_far_along,
) -> Comparison {
  // **Like with like.** Its peers are other flights of a group that it's in, and not too many.
  claim if succeeds {
    result.group.has(flight)
      and result.peers.size <= result.group.max_flights
      and every (peer_id, peer) in result.peers { peer_id != id and result.group.has(peer) }
  }

  // **Never called off.** No flight is compared with one that's called off.
  claim if succeeds {
    every (_, peer) in result.peers { not peer.called_off }
  }

  // **Never flown empty.** A peer that has departed has had a passenger. One that never did is
  // likely to have been sent without its bookings. The condition holds of every stored ledger.
  claim if succeeds and state.ledger.lists_only_booked_flights() {
    every (peer_id, peer) in result.peers { not flew_empty(state, peer_id, peer, now) }
  }

  // **Already flown.** A forecast goes only by flights that have departed.
  claim if succeeds and among is :departed {
    every (_, peer) in result.peers { peer.schedule.departs_at <= now }
  }

  calendar = Calendar.of(state, flight)
  (group_name, group) = group_for(state, flight, wanted_group, calendar)
  latest = among.latest_departure(flight, now)
  times = times_to_search(state, group, calendar, latest)
  peers = nearest(state, flight, group, times, now, (other_id, other) => {
    other_id != id
      and not other.called_off
      and other.schedule.departs_at <= latest
      and group.has(other)
      and calendar.matches(other)
  })

  Comparison { group_name, group, holidays: calendar.during.keys(), peers }
}

// Compares a flight with the one that an analyst has named, however unlike they are. Its group
// gives only the tolerances.
pub fn against(
  state: State,
  id: Str,
  flight: Flight,
  wanted_group: Text?,
  named_id: Str,
) -> Comparison {
  proved require named_id != id

  // **No third flight.** Its one peer is the named flight, unless that's called off.
  claim if succeeds {
    named_id != id
      and state.ledger.flights.row(named_id) is some(stored)
      and result.peers.size == (if stored.called_off { 0 } else { 1 })
      and every (peer_id, peer) in result.peers { peer_id == named_id and peer == stored }
  }

  claim if succeeds { result.group.has(flight) and result.group.min_flights == 1 }

  calendar = Calendar.of(state, flight)
  (group_name, group) = group_for(state, flight, wanted_group, calendar)
  named = state.ledger.flights.get(named_id)
    else fail error.not_found("there's no such flight to compare with")
  Comparison {
    group_name,
    group: Group { ..group, min_flights: 1 },
    holidays: calendar.during.keys(),
    // A called-off flight affects no comparison, even if it's asked for.
    peers: if named.called_off { [] } else { [(named_id, named)] },
  }
}

// Fails as a comparison would, if there's no such group or the flight isn't in it.
pub fn check_group(state: State, flight: Flight, wanted_group: Text?) {
  _ = group_for(state, flight, wanted_group, Calendar.of(state, flight))
}

// The group that a flight uses, and its name if it's a manager's.
fn group_for(
  state: State,
  flight: Flight,
  wanted_group: Text?,
  calendar: Calendar,
) -> (Text?, Group) {
  group_name = wanted_group else first_group_with(state, flight)
  group = match group_name {
    some(name) => group_named(state, name)
    none => default_group(flight, calendar)
  }

  if not group.has(flight) {
    fail error.conflict("the flight isn't in that group", code: "not_in_group")
  }

  (group_name, group)
}

pub fn group_named(state: State, name: Str) -> Group {
  state.groups.get(name) else fail error.not_found("there's no such group")
}

fn first_group_with(state: State, flight: Flight) -> Text? {
  for row in state.groups.all() {
    if row.value().has(flight) { return row.key() }
  }

  none
}

// The same route on the same weekday. A holiday may fall on another weekday each year, so its
// flights go by their route alone.
fn default_group(flight: Flight, calendar: Calendar) -> Group {
  weekdays: List<Weekday> = if calendar.during.is_empty() { [weekday_of(flight)] } else { [] }
  Group { routes: [flight.route], weekdays }
}

// The holidays that a flight departs during, and all the others.
type Calendar { during: Map<Text, Holiday> = Map(), outside: List<Holiday> = [] }

fn Calendar.of(state: State, flight: Flight) -> Calendar {
  var calendar = Calendar {}
  for row in state.holidays.all() {
    holiday = row.value()
    if holiday.has(flight) {
      calendar.during[row.key()] = holiday
    } else {
      calendar.outside.push(holiday)
    }
  }

  calendar
}

fn Calendar.matches(self, other: Flight) -> Bool {
  @during.all((_, holiday) => holiday.has(other))
    and not @outside.any(holiday => holiday.has(other))
}

// The times at which a peer could depart.
fn times_to_search(state: State, group: Group, calendar: Calendar, latest: Moment) -> List<Span> {
  earliest = state.ledger.first_departure() else return []
  var times: List<Span> = [Span { from: earliest, until: latest + 1us }]
  if not group.periods.is_empty() { times = overlap(times, times_around(group.periods)) }
  for _, holiday in calendar.during { times = overlap(times, times_around(holiday.periods)) }
  times
}

// Of the flights that are alike and depart at these times, returns those that are nearest to this
// one, in order of departure. It skips any that departed without ever having a passenger.
fn nearest(
  state: State,
  flight: Flight,
  group: Group,
  times: [Span],
  now: Moment,
  is_alike: fn(Text, Flight) -> Bool,
) -> List<(Text, Flight)> {
  claim result.size <= group.max_flights
  claim every (id, other) in result { is_alike(id, other) }
  claim if state.ledger.lists_only_booked_flights() {
    every (id, other) in result { not flew_empty(state, id, other, now) }
  }

  // Widen the search on all the routes together, so that one with few peers isn't read to its end.
  // A flight just at the later edge can be left out, since it loses a tie with an earlier one.
  departs_at = flight.schedule.departs_at
  var found = List<(Text, Flight)>(), reach = 0s
  while found.size < group.max_flights
      and times.any(span => span.from < departs_at - reach or departs_at + reach < span.until) {
    invariant every (found_id, peer) in found { is_alike(found_id, peer) }
    invariant if state.ledger.lists_only_booked_flights() {
      every (found_id, peer) in found { not flew_empty(state, found_id, peer, now) }
    }

    wider = max(reach * 2, 24h)
    earlier = Span { from: departs_at - wider, until: departs_at - reach }
    later = Span { from: departs_at + reach, until: departs_at + wider }
    for span in overlap(times, [earlier, later]) {
      for (id, other) in take state.ledger.departures(group, span, now) {
        if is_alike(id, other) { found.push((id, other)) }
      }
    }

    reach = wider
  }

  found.sort_by(
    ((id, other)) => (
      (other.schedule.departs_at - departs_at).micros().abs(),
      other.schedule.departs_at,
      id[..],
    )
  )
  found.truncate(group.max_flights)
  found.sort_by(((id, other)) => (other.schedule.departs_at, id[..]))
  found
}

spec fn flew_empty(state: State, id: Str, flight: Flight, now: Moment) -> Bool {
  flight.schedule.departs_at <= now and not state.ledger.has_addition(id)
}
