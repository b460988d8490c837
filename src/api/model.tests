// A slow, plain account of what the reports should say, written from README.md and NOTES.md. It
// shares the service's records but none of its functions, so that one slip can't change both.
import json { Json }
import time
import /src/flight { Flight }
import /src/group { Group, Holiday, Period, Weekday }

// Everything that the service has accepted.
pub data Airline {
  flights: Map<Text, Flight> = Map(),
  groups: Map<Text, Group> = Map(),
  holidays: Map<Text, Holiday> = Map(),
}

pub fn Airline.flight(self, id: Str) -> Flight { @flights.get(id) else panic("it was sent") }

fn day_end(flight: Flight, day: Int) -> Moment { flight.schedule.departs_at - 24h * day }

fn latest_whole_day(flight: Flight, now: Moment) -> Int {
  var day = 0
  while day_end(flight, day) > now { day += 1 }
  day
}

// By the origin's clock, the hours from the start of Thursday 1970-01-01 to the departure.
fn local_hours(flight: Flight) -> Int {
  (flight.schedule.departs_at.seconds() + 60 * flight.utc_offset) / 3600
}

fn weekday(flight: Flight) -> Weekday {
  [Weekday.thu, :fri, :sat, :sun, :mon, :tue, :wed][local_hours(flight) / 24 % 7]
}

fn is_during(flight: Flight, periods: [Period]) -> Bool {
  date = time.date(Moment.from_seconds(local_hours(flight) * 3600))
  periods.any(period => period.first.through(period.last).has(date))
}

fn is_in(flight: Flight, group: Group) -> Bool {
  group.routes.has(flight.route)
    and (group.weekdays == [] or group.weekdays.has(weekday(flight)))
    and (group.hours == [] or group.hours.any(hour => hour == local_hours(flight) % 24))
    and (group.periods == [] or is_during(flight, group.periods))
}

fn Airline.holidays_of(self, flight: Flight) -> List<Text> {
  var names = List<Text>()
  for name, holiday in @holidays {
    applies = holiday.airports == []
      or holiday.airports.any(
        code => code == flight.route.origin or code == flight.route.destination
      )
    if applies and is_during(flight, holiday.periods) { names.push(name) }
  }

  names.sorted()
}

pub data Basis { group: Text?, holidays: List<Text>, flights: List<Text> }
pub Basis is Json { writes_null = true }

pub data Comparison { group: Group, basis: Basis }

// Returns none if the flight isn't in the group that's wanted.
pub fn Airline.compare(self, id: Str, wanted: Text?, now: Moment) -> Comparison? {
  flight = @flight(id)
  holidays = @holidays_of(flight)
  own_groups = @groups.entry_list().filter(entry => is_in(flight, entry.value))
  chosen = own_groups
    .sorted_by(entry => entry.key[..])
    .first_where(entry => wanted is none or wanted == entry.key)
  if wanted is not none and chosen is none { return none }

  weekdays: List<Weekday> = if holidays == [] { [weekday(flight)] } else { [] }
  group = chosen?.value else Group { routes: [flight.route], weekdays }
  var peers = List<(Moment, Text)>()
  for other_id, other in @flights {
    is_alike = other_id != id and is_in(other, group) and @holidays_of(other) == holidays
    if is_alike and latest_whole_day(other, now) <= latest_whole_day(flight, now) {
      peers.push((other.schedule.departs_at, other_id))
    }
  }

  // Sorting is stable, so of two that are equally near, the first by departure and id is kept.
  peers.sort()
  peers.sort_by(peer => (peer.0 - flight.schedule.departs_at).micros().abs())
  flights = peers.first_items(group.max_flights).sorted().map(peer => peer.1)
  Comparison { group, basis: Basis { group: chosen?.key, holidays, flights } }
}
