// A slow, plain account of what the reports should say, written from README.md and NOTES.md. It
// shares the service's records but none of its functions, so that one slip can't change both.
import json { Json }
import time
import /src/event { Event }
import /src/flight { Flight }
import /src/group { Group, Holiday, Period, Weekday }

// Everything that the service has accepted.
pub data Airline {
  flights: Map<Text, Flight> = Map(),
  groups: Map<Text, Group> = Map(),
  holidays: Map<Text, Holiday> = Map(),
  events: List<Event> = [],
}

pub fn Airline.flight(self, id: Str) -> Flight { @flights.get(id) else panic("it was sent") }

fn day_end(flight: Flight, day: Int) -> Moment { flight.schedule.departs_at - 24h * day }

fn latest_whole_day(flight: Flight, now: Moment) -> Int {
  var day = 0
  while day_end(flight, day) > now { day += 1 }
  day
}

// By the origin's clock, the hours from the start of Thursday 1970-01-01 to the departure.
fn local_hours(flight: Flight) -> Int {
  (flight.schedule.departs_at.seconds() + 60 * flight.utc_offset) / 3600
}

fn weekday(flight: Flight) -> Weekday {
  [Weekday.thu, :fri, :sat, :sun, :mon, :tue, :wed][local_hours(flight) / 24 % 7]
}

fn is_during(flight: Flight, periods: [Period]) -> Bool {
  date = time.date(Moment.from_seconds(local_hours(flight) * 3600))
  periods.any(period => period.first.through(period.last).has(date))
}

fn is_in(flight: Flight, group: Group) -> Bool {
  group.routes.has(flight.route)
    and (group.weekdays == [] or group.weekdays.has(weekday(flight)))
    and (group.hours == [] or group.hours.any(hour => hour == local_hours(flight) % 24))
    and (group.periods == [] or is_during(flight, group.periods))
}

fn Airline.holidays_of(self, flight: Flight) -> List<Text> {
  var names = List<Text>()
  for name, holiday in @holidays {
    applies = holiday.airports == []
      or holiday.airports.any(
        code => code == flight.route.origin or code == flight.route.destination
      )
    if applies and is_during(flight, holiday.periods) { names.push(name) }
  }

  names.sorted()
}

// The flights that anyone has ever joined.
fn Airline.joined(self) -> Set<Text> {
  var ids = Set<Text>()
  for event in @events {
    if event is :booking(sent) { ids.add(sent.flight) }
    if event is :flight_change(sent) { ids.add(sent.to) }
  }

  ids
}

pub data Basis { group: Text?, holidays: List<Text>, flights: List<Text> }
pub Basis is Json { writes_null = true }

pub data Comparison { group: Group, basis: Basis }

// Returns none if the flight isn't in the group that's wanted.
pub fn Airline.compare(
  self,
  id: Str,
  wanted: Text?,
  now: Moment,
  only_departed: Bool = false,
) -> Comparison? {
  flight = @flight(id)
  holidays = @holidays_of(flight)
  own_groups = @groups.entry_list().filter(entry => is_in(flight, entry.value))
  chosen = own_groups
    .sorted_by(entry => entry.key[..])
    .first_where(entry => wanted is none or wanted == entry.key)
  if wanted is not none and chosen is none { return none }

  weekdays: List<Weekday> = if holidays == [] { [weekday(flight)] } else { [] }
  group = chosen?.value else Group { routes: [flight.route], weekdays }
  joined = @joined()
  var peers = List<(Moment, Text)>()
  for other_id, other in @flights {
    if other.called_off or (only_departed and now < other.schedule.departs_at) { continue }
    if other.schedule.departs_at <= now and not joined.has(other_id) { continue }
    is_alike = other_id != id and is_in(other, group) and @holidays_of(other) == holidays
    if is_alike and latest_whole_day(other, now) <= latest_whole_day(flight, now) {
      peers.push((other.schedule.departs_at, other_id))
    }
  }

  // Sorting is stable, so of two that are equally near, the first by departure and id is kept.
  peers.sort()
  peers.sort_by(peer => (peer.0 - flight.schedule.departs_at).micros().abs())
  flights = peers.first_items(group.max_flights).sorted().map(peer => peer.1)
  Comparison { group, basis: Basis { group: chosen?.key, holidays, flights } }
}

// Puts the flight that `against` names in place of those that were chosen.
pub fn Airline.against(self, named: Str, take chosen: Comparison) -> Comparison {
  chosen.basis.flights = if @flight(named).called_off { [] } else { [named] }
  chosen.group.min_flights = 1
  chosen
}

// The day on which something that happens at this time is counted.
fn day_of(flight: Flight, at: Moment) -> Int {
  var day = 0
  while at <= day_end(flight, day + 1) { day += 1 }
  day
}

// One passenger joining or leaving a flight.
data Move { at: Moment, day: Int, fare: Text, joins: Bool, is_change: Bool }

fn Airline.moves(self, id: Str, only_fare: Text?) -> List<Move> {
  var moves = List<Move>(), fares = Map<Text, Text>()
  for event in @events {
    (at, booking, passengers) = match event {
      :booking(sent) if sent.flight == id => (sent.at, sent.booking, sent.passengers)
      :cancellation(sent) if sent.flight == id => (sent.at, sent.booking, sent.passengers)
      :flight_change(sent) if sent.from == id or sent.to == id =>
        (sent.at, sent.booking, sent.passengers)
      else => continue
    }

    new_fare: Text? = match event {
      :booking(sent) => sent.fare
      :flight_change(sent) if sent.to == id => sent.fare
      else => none
    }

    for passenger in passengers {
      who = "{booking} {passenger}"
      if new_fare is some(fare) { fares[who] = fare }
      moves.push(Move {
        at,
        day: day_of(@flight(id), at),
        fare: fares.get(who) else panic("they joined first"),
        joins: new_fare is not none,
        is_change: event is :flight_change(_),
      })
    }
  }

  moves.filter(move => only_fare is none or only_fare == move.fare)
}

// From the first day of sale to today, or to the day of a move that's dated later.
fn listed_days(flight: Flight, moves: [Move], now: Moment) -> List<Int> {
  days = List.filled_by(day_of(flight, flight.schedule.on_sale_at) + 1, day => Int(day)).reversed()
  days.filter(day => day >= day_of(flight, now) or moves.any(move => day >= move.day))
}

data Tally { additions: Int, cancellations: Int, net: Int, moved_in: Int, moved_out: Int }
pub data Point is Json { days_before: Int, is_complete: Bool, on_day: Tally, to_date: Tally }

fn tally(moves: [Move]) -> Tally {
  Tally {
    additions: moves.count(move => move.joins),
    cancellations: moves.count(move => not move.joins),
    net: moves.sum(move => if move.joins { 1 } else { -1 }),
    moved_in: moves.count(move => move.joins and move.is_change),
    moved_out: moves.count(move => not move.joins and move.is_change),
  }
}

pub fn Airline.curve(self, id: Str, fare: Text?, now: Moment) -> List<Point> {
  moves = @moves(id, fare)
  listed_days(@flight(id), moves, now).map(day => Point {
    days_before: day,
    is_complete: day_end(@flight(id), day) <= now,
    on_day: tally(moves.filter(move => move.day == day)),
    to_date: tally(moves.filter(move => move.day >= day)),
  })
}

pub type Amount = Decimal(3)

pub data Pace {
  days_before: Int,
  net: Int,
  usual_net: Amount?,
  flights_compared: Int,
  status: Text,
}

pub Pace is Json { writes_null = true }

// Returns none if that day isn't over, or the flight wasn't on sale by the end of it.
fn Airline.net_on(self, id: Str, day: Int, now: Moment) -> Int? {
  if not (@flight(id).schedule.on_sale_at <= day_end(@flight(id), day) <= now) { return none }
  tally(@moves(id, none).filter(move => move.day >= day)).net
}

pub fn Airline.pace(self, id: Str, chosen: Comparison, now: Moment) -> Pace {
  day = latest_whole_day(@flight(id), now)
  var pace = Pace {
    days_before: day,
    net: 0,
    usual_net: none,
    flights_compared: 0,
    status: "unknown",
  }

  pace.net = @net_on(id, day, now) else return pace
  others = chosen.basis.flights.filter_map(peer => @net_on(peer, day, now))
  pace.flights_compared = others.size
  if others.size < chosen.group.min_flights { return pace }

  // These are in hundredths of a booking, summed over the others.
  lead = others.sum(other => 100 * (pace.net - other))
  tolerance = max(
    others.sum(other => other * chosen.group.tolerance_percent),
    others.size * 100 * chosen.group.tolerance_bookings,
  )
  pace.usual_net = Amount.from_ratio(others.sum(), others.size, :half_even)
  pace.status = if lead > tolerance {
    "ahead"
  } else if lead < -tolerance {
    "behind"
  } else {
    "on_pace"
  }

  pace
}

pub data Closure { from: Moment, until: Moment }

fn Airline.closures(self, id: Str, fare: Str, now: Moment) -> List<Closure> {
  var changes = List<(Moment, Bool)>()
  for event in @events {
    match event {
      :fare_opened(sent) | :fare_closed(sent) if sent.flight == id and sent.fare == fare =>
        changes.push((sent.at, event is :fare_closed(_)))
      else => {}
    }
  }

  changes.retain(change => change.0 <= @flight(id).schedule.departs_at)

  // Sorting is stable, so of changes at one instant, the one that was sent last stands.
  changes.sort_by(change => change.0)
  (start, end) = (@flight(id).schedule.on_sale_at, min(@flight(id).schedule.departs_at, now))

  // It starts closed if what stands at the earliest instant is an opening.
  var starts_closed = false
  for (at, closes) in changes {
    if at == changes[0].0 { starts_closed = not closes }
  }

  // The times at which it closed, opened, closed and so on.
  var turns = List<Moment>()
  for at in ([start] + changes.map(change => change.0)).filter(at => start <= at < end) {
    is_closed = changes.last_where(change => change.0 <= at)?.1 else starts_closed
    if is_closed == (turns.size % 2 == 0) { turns.push(at) }
  }

  turns.chunks(2).map(pair => Closure { from: pair[0], until: pair.get(1) else end })
}

fn Airline.closed_micros(self, id: Str, fare: Str, day: Int, now: Moment) -> Int {
  (start, end) = (day_end(@flight(id), day + 1), day_end(@flight(id), day))
  @closures(id, fare, now)
    .sum(closure => max((min(closure.until, end) - max(closure.from, start)).micros(), 0))
}

fn Airline.stayed_open(self, id: Str, fare: Str, day: Int, now: Moment) -> Bool {
  flight = @flight(id)
  flight.fares.any(sold => sold == fare)
    and flight.schedule.on_sale_at <= day_end(flight, day + 1)
    and day_end(flight, day) <= now
    and @closed_micros(id, fare, day, now) == 0
}

fn Airline.sold(self, id: Str, fare: Str, day: Int) -> Int {
  @moves(id, fare).count(move => move.joins and move.day == day)
}

// The passengers who came by a booking, and not by a flight change.
fn Airline.booked(self, id: Str, fare: Str, day: Int) -> List<Move> {
  @moves(id, fare).filter(move => move.joins and not move.is_change and move.day == day)
}

pub data Demand is Json { recorded: Int, unseen: Amount, estimated: Amount }

pub fn Demand.new(recorded: Int, unseen: Amount) -> Demand {
  Demand { recorded, unseen, estimated: Amount.units(1000 * recorded) + unseen }
}

data DayDemand {
  days_before: Int,
  status: Text,
  closed_seconds: Int,
  open_flights: Int,
  on_day: Demand,
  to_date: Demand,
}

pub data FareDemand is Json {
  fare: Text,
  total: Demand,
  unfilled_days: Int,
  closures: List<Closure>,
  days: List<DayDemand>,
}

pub fn Airline.additions(self, id: Str, fare: Text?) -> Int { tally(@moves(id, fare)).additions }

pub fn Airline.demand(self, id: Str, fare: Str, chosen: Comparison, now: Moment) -> FareDemand {
  moves = @moves(id, fare)
  var days = List<DayDemand>(), all_unseen: Amount = 0
  for day in listed_days(@flight(id), moves, now) {
    closed = @closed_micros(id, fare, day, now)
    open = chosen.basis.flights.filter(peer => @stayed_open(peer, fare, day, now))
    var status = "open", unseen: Amount = 0
    if closed > 0 and now < day_end(@flight(id), day) {
      status = "pending"
    } else if closed > 0 and open.size < chosen.group.min_flights {
      status = "unfilled"
    } else if closed > 0 {
      status = "filled"
      sold = open.sum(peer => @booked(peer, fare, day).size)
      unseen = Amount.from_ratio(sold * closed, open.size * 24h.micros(), :half_up)
        else panic("it's small")
      for closure in @closures(id, fare, now) {
        for move in @booked(id, fare, day) {
          if closure.from < move.at and move.at < closure.until { unseen -= 1 }
        }
      }

      if unseen < 0 { unseen = 0 }
    }

    all_unseen += unseen
    days.push(DayDemand {
      days_before: day,
      status,
      closed_seconds: (closed + 999_999) / 1_000_000,
      open_flights: open.size,
      on_day: Demand(@sold(id, fare, day), unseen),
      to_date: Demand(moves.count(move => move.joins and move.day >= day), all_unseen),
    })
  }

  FareDemand {
    fare,
    total: Demand(@additions(id, fare), all_unseen),
    unfilled_days: days.count(day => day.status == "unfilled"),
    closures: @closures(id, fare, now),
    days,
  }
}

pub data Figures is Json { recorded: Int, unseen: Amount, to_come: Amount, forecast: Amount }

fn sum_of(parts: [Figures]) -> Figures {
  Figures {
    recorded: parts.sum(part => part.recorded),
    unseen: parts.sum(part => part.unseen),
    to_come: parts.sum(part => part.to_come),
    forecast: parts.sum(part => part.forecast),
  }
}

data DayForecast { days_before: Int, usual: Amount?, on_day: Figures, to_date: Figures }

pub data FareForecast is Json {
  fare: Text,
  total: Figures,
  unfilled_days: Int,
  days: List<DayForecast>,
}

pub data Forecast { strength: Amount, total: Figures, fares: List<FareForecast> }

// A fraction to the nearest thousandth, with halves rounded up.
fn rounded(numerator: i128, denominator: i128) -> Amount {
  Amount.units(Int((2000 * numerator + denominator) / (2 * denominator)))
}

fn Airline.usual(self, fare: Str, day: Int, chosen: Comparison, now: Moment) -> Amount? {
  open = chosen.basis.flights.filter(peer => @stayed_open(peer, fare, day, now))
  if open.size < chosen.group.min_flights { return none }
  rounded(open.sum(peer => @booked(peer, fare, day).size), open.size)
}

fn Airline.strength(self, id: Str, chosen: Comparison, now: Moment) -> Amount {
  var sold = 0, usually_sold: Amount = 0
  for fare in @flight(id).fares {
    for day in listed_days(@flight(id), [], now) {
      if not @stayed_open(id, fare, day, now) { continue }
      usually_sold += @usual(fare, day, chosen, now) else continue
      sold += @booked(id, fare, day).size
    }
  }

  rounded(1000 * (sold + 20), (usually_sold + 20).units)
}

fn Airline.fare_forecast(
  self,
  id: Str,
  fare: Str,
  strength: Amount,
  chosen: Comparison,
  now: Moment,
) -> FareForecast {
  flight = @flight(id)
  var days = List<DayForecast>(), on_days = List<Figures>(), unfilled_days = 0
  for day in listed_days(flight, [], flight.schedule.departs_at) {
    closed = @closed_micros(id, fare, day, now)
    from = max(max(now, flight.schedule.on_sale_at), day_end(flight, day + 1))
    ahead = if flight.called_off { 0 } else { max((day_end(flight, day) - from).micros(), 0) }
    usual = @usual(fare, day, chosen, now)
    if usual is none and closed + ahead > 0 { unfilled_days += 1 }

    millionths: i128 = (usual?.units else 0) * strength.units
    to_come = rounded(millionths * ahead, 1_000_000 * 24h.micros())
    var unseen = rounded(millionths * closed, 1_000_000 * 24h.micros())
    for move in @booked(id, fare, day) {
      if @closures(id, fare, now).any(closure => closure.from < move.at < closure.until) {
        unseen = if unseen < 1 { 0 } else { unseen - 1 }
      }
    }

    recorded = @sold(id, fare, day)
    on_day = Figures {
      recorded,
      unseen,
      to_come,
      forecast: rounded(recorded, 1) + unseen + to_come,
    }

    on_days.push(on_day)
    days.push(DayForecast { days_before: day, usual, on_day, to_date: sum_of(on_days) })
  }

  FareForecast { fare, total: sum_of(on_days), unfilled_days, days }
}

pub fn Airline.forecast(self, id: Str, chosen: Comparison, now: Moment) -> Forecast {
  strength = @strength(id, chosen, now)
  fares = @flight(id).fares.map(fare => @fare_forecast(id, fare, strength, chosen, now))
  Forecast { strength, total: sum_of(fares.map(fare => fare.total)), fares }
}
