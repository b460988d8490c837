// How a table of flights is indexed, and the search for a group's flights in one.
import server/store
import ./flight { Flight, Route }
import ./group { Group, weekday_of }
import ./span { Span }

// `timetable` is by origin, destination, local weekday, local hour and departure. Each flight is
// also listed with `whichever` as its weekday, its hour or both, for groups that allow them all.
// It leaves out called-off flights, so that a search for peers needn't read a suspended season.
pub data FlightIndexes {
  departure: store.Index<Moment>,
  timetable: store.Index<(Text, Text, Int, Int, Moment)>,
}

const whichever = -1

pub FlightIndexes is store.Indexes<Text, Flight> {
  fn add_keys(edit self, _id: Text, flight: Flight) {
    Route { origin, destination } = flight.route
    @departure.add(flight.schedule.departs_at)
    if flight.called_off { return }

    for weekday in [Int(weekday_of(flight)), whichever] {
      for hour in [Int(flight.local_hour()), whichever] {
        @timetable.add((origin, destination, weekday, hour, flight.schedule.departs_at))
      }
    }
  }
}

// The flights that depart during a span, and have one of a group's routes, weekdays and hours. None
// of them is called off.
pub fn departures_in(
  flights: store.Table<Text, Flight, any store.Place<Flight>, FlightIndexes>,
  group: Group,
  span: Span,
) -> List<(Text, Flight)> {
  claim every (id, _) in result { flights.row(id) is not none }

  if span.until <= span.from { return [] }

  weekdays = once_each_or_whichever(group.weekdays.map(weekday => Int(weekday)))
  hours = once_each_or_whichever(group.hours.map(hour => Int(hour)))
  var found = List<(Text, Flight)>()
  for route in group.routes {
    for weekday in weekdays {
      for hour in hours {
        found += flights
          .all_by(it => it.timetable)
          .from((route.origin, route.destination, weekday, hour, span.from))
          .before((route.origin, route.destination, weekday, hour, span.until))
          .to_list()
      }
    }
  }

  found
}

fn once_each_or_whichever(allowed: [Int]) -> List<Int> {
  if allowed.is_empty() { [whichever] } else { Set.of(allowed).keys() }
}
