// Chooses the flights that a flight is compared with, which are called its peers.
import error
import ./flight { Flight }
import ./group { Group, Holiday, Weekday, weekday_of }
import ./state { State }

// `group_name` is none if the flight is in no manager's group, and so has the default one.
pub data Comparison {
  group_name: Text?,
  group: Group,
  holidays: List<Text>,
  peers: List<(Text, Flight)>,
}

pub fn choose(
  state: State,
  id: Str,
  flight: Flight,
  wanted_group: Text?,
  now: Moment,
) -> Comparison {
  // **Like with like.** Its peers are other flights of a group that it's in, and not too many.
  claim if succeeds {
    result.group.has(flight)
      and result.peers.size <= result.group.max_flights
      and every (peer_id, peer) in result.peers { peer_id != id and result.group.has(peer) }
  }

  calendar = Calendar.of(state, flight)
  group_name = wanted_group else first_group_with(state, flight)
  group = match group_name {
    some(name) => group_named(state, name)
    none => default_group(flight, calendar)
  }

  if not group.has(flight) {
    fail error.conflict("the flight isn't in that group", code: "not_in_group")
  }

  peers = nearest(state, flight, group, now, (other_id, other) => {
    other_id != id and group.has(other) and calendar.matches(other)
  })

  Comparison { group_name, group, holidays: calendar.during.keys(), peers }
}

pub fn group_named(state: State, name: Str) -> Group {
  state.groups.get(name) else fail error.not_found("there's no such group")
}

fn first_group_with(state: State, flight: Flight) -> Text? {
  for row in state.groups.all() {
    if row.value().has(flight) { return row.key() }
  }

  none
}

// The same route on the same weekday. A holiday may fall on another weekday each year, so its
// flights go by their route alone.
fn default_group(flight: Flight, calendar: Calendar) -> Group {
  weekdays: List<Weekday> = if calendar.during.is_empty() { [weekday_of(flight)] } else { [] }
  Group { routes: [flight.route], weekdays }
}

// The holidays that a flight departs during, and all the others.
type Calendar { during: Map<Text, Holiday> = Map(), outside: List<Holiday> = [] }

fn Calendar.of(state: State, flight: Flight) -> Calendar {
  var calendar = Calendar {}
  for row in state.holidays.all() {
    holiday = row.value()
    if holiday.has(flight) {
      calendar.during[row.key()] = holiday
    } else {
      calendar.outside.push(holiday)
    }
  }

  calendar
}

fn Calendar.matches(self, other: Flight) -> Bool {
  @during.all((_, holiday) => holiday.has(other))
    and not @outside.any(holiday => holiday.has(other))
}

// Returns the flights that are alike and depart nearest to this one, in order of departure. It
// leaves out those that have more days left, since they haven't reached this flight's latest day.
fn nearest(
  state: State,
  flight: Flight,
  group: Group,
  now: Moment,
  is_alike: fn(Text, Flight) -> Bool,
) -> List<(Text, Flight)> {
  claim result.size <= group.max_flights
  claim every (id, other) in result { is_alike(id, other) }

  departs_at = flight.schedule.departs_at
  latest = now + 24h * flight.schedule.days_left(now)
  flights = state.ledger.flights

  // Search outward from the departure, so that a long history isn't read for its nearest few.
  var found = List<(Text, Flight)>()
  for route in group.routes {
    (origin, destination) = (route.origin, route.destination)
    for is_earlier in [true, false] {
      on_route = flights.all_by(it => it.route).under((origin, destination))
      walk = if is_earlier {
        on_route.before((origin, destination, departs_at)).reversed()
      } else {
        on_route.from((origin, destination, departs_at)).through((origin, destination, latest))
      }

      // Don't stop among flights that depart together, since the sort below chooses between them.
      enough = found.size + group.max_flights
      for row in walk {
        other = row.value()
        if found.get(enough - 1) is some((_, last))
            and last.schedule.departs_at != other.schedule.departs_at {
          break
        }

        if is_alike(row.key(), other) { found.push((row.key(), other)) }
      }
    }
  }

  found.sort_by(
    ((id, other)) => (
      (other.schedule.departs_at - departs_at).micros().abs(),
      other.schedule.departs_at,
      id[..],
    )
  )
  found.truncate(group.max_flights)
  found.sort_by(((id, other)) => (other.schedule.departs_at, id[..]))
  found
}
