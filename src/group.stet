// Comparison groups and holidays, by which managers say which flights are alike.
import json { Json }
import time
import ./flight { Airport, Flight, Route }
import ./span { Span }

pub type Weekday = mon | tue | wed | thu | fri | sat | sun

pub fn weekday_of(flight: Flight) -> Weekday { Weekday.all[flight.local_date().weekday() - 1] }

// Dates of departure, including both ends.
pub data Period is Json { first: time.Date, last: time.Date }
  where first <= last, "can't end before it starts"

fn departs_during(flight: Flight, periods: [Period]) -> Bool {
  date = flight.local_date()
  periods.any(period => period.first <= date <= period.last)
}

// The times at which a flight could depart during these periods. Their dates are local, and a local
// clock is less than a day from UTC.
pub fn times_around(periods: [Period]) -> List<Span> {
  span.merged(periods.map(period => Span {
    from: period.first.start_of_day() - 24h,
    until: period.last.start_of_day() + 48h,
  }))
}

pub type Routes = List<Route>
  where 1 <= it.size <= 50 and Set.of(it).size == it.size, "must be 1 to 50 different routes"

pub type Periods = List<Period> where it.size <= 100
pub type FlightCount = Int where 1 <= it <= 200
pub type Percent = Int where 0 <= it <= 100

// An empty list of weekdays, hours or periods allows them all.
pub data Group is Json {
  routes: Routes,
  weekdays: List<Weekday> = [],
  hours: List<time.Hour> = [],
  periods: Periods = [],
  min_flights: FlightCount = 1,     // With fewer to go by, there's no estimate, pace or usual.
  max_flights: FlightCount = 52,    // Only this many are used, those that depart nearest in time.
  tolerance_percent: Percent = 10,  // A flight is on pace while it's within either tolerance.
  tolerance_bookings: u16 = 2,
} where min_flights <= max_flights, "min_flights can't be more than max_flights"

pub fn Group.has(self, flight: Flight) -> Bool {
  @routes.has(flight.route)
    and (@weekdays.is_empty() or @weekdays.has(weekday_of(flight)))
    and (@hours.is_empty() or @hours.has(flight.local_hour()))
    and (@periods.is_empty() or departs_during(flight, @periods))
}

// A holiday has a period for each year. If it lists airports, it's only for flights to or from
// those.
pub data Holiday is Json { periods: Periods, airports: List<Airport> = [] }

pub fn Holiday.has(self, flight: Flight) -> Bool {
  Route { origin, destination } = flight.route
  (@airports.is_empty() or @airports.has(origin) or @airports.has(destination))
    and departs_during(flight, @periods)
}
