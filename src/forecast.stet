// Forecasts a flight's final demand from what its peers usually sell, scaled to how well it's
// selling itself.
import json { Json }
import ./availability {
  are_apart, are_past, closed_micros, closed_time_has_passed, time_closed, was_closed_on,
}
import ./bookings { Bookings, is_remainder, is_rounded, whole_bookings }
import ./curve { added_by, are_within_sales }
import ./fare_sales { FareSales, added_on, booked_on, booked_while_closed, open_days, stayed_open }
import ./schedule { Day, Schedule, cutoff, day_at, day_count, micros_per_day }
import ./usual { Usual }

// One fare on the flight, and what its peers usually sell in it.
pub data Fare { name: Text, sales: FareSales, usual: Usual }

pub type Strength = Decimal(3)

pub type Figures {
  pub readonly recorded: Int,
  pub readonly unseen: Bookings,
  pub readonly to_come: Bookings,
  pub readonly forecast: Bookings,
}
  // **Never below.** A forecast is the recorded bookings plus two amounts that aren't negative.
  claim @unseen >= 0 and @to_come >= 0
  claim @forecast.units == @recorded * 1000 + @unseen.units + @to_come.units

pub Figures is Json

fn Figures.new(recorded: Int, unseen: Bookings, to_come: Bookings) -> Figures {
  proved require unseen >= 0 and to_come >= 0

  Figures { recorded, unseen, to_come, forecast: whole_bookings(recorded) + unseen + to_come }
}

fn Figures.plus(self, other: Figures) -> Figures {
  Figures(@recorded + other.recorded, @unseen + other.unseen, @to_come + other.to_come)
}

pub data Point { days_before: Day, usual: Bookings?, on_day: Figures, to_date: Figures }
pub Point is Json { writes_null = true }

pub data Curve { fare: Text, total: Figures, unfilled_days: Int, days: List<Point> }
pub data Forecast { strength: Strength, total: Figures, fares: List<Curve> }

pub fn build(fares: [Fare], is_called_off: Bool, now: Moment) -> Forecast {
  proved require every fare in fares { has_sound_closures(fare.sales, now) }
  claim is_strength(result.strength, fares, now)
  claim result.fares.size == fares.size
  claim every index, fare in fares {
    is_curve(result.fares[index], fare, result.strength, is_called_off, now)
  }

  claim result.total.recorded == result.fares.sum(part => part.total.recorded)
    and result.total.unseen.units == result.fares.sum(part => part.total.unseen.units)
    and result.total.to_come.units == result.fares.sum(part => part.total.to_come.units)

  // **Nothing after the end.** A flight that has departed or is called off has nothing to come.
  claim if is_called_off or every fare in fares { fare.sales.schedule.departs_at <= now } {
    result.total.to_come == 0
  }

  strength = strength_of(fares, now)
  curves = fares.map(fare => curve_of(fare, strength, is_called_off, now))
  var total = Figures(0, 0, 0)
  for part in curves { total = total.plus(part.total) }

  Forecast { strength, total, fares: curves }
}

// This is added to both sides of a strength, so that a few early bookings don't swing it.
const steadying_sales: Bookings = 20

// The flight's sales over its usual sales, in all its fares, on the days when it could sell freely.
fn strength_of(fares: [Fare], now: Moment) -> Strength {
  claim result >= 0 and is_strength(result, fares, now)

  var sold = steadying_sales, usually_sold = steadying_sales
  for done, fare in fares {
    invariant sold >= 20 and usually_sold >= 20
    invariant sold.units
      == 20_000 + 1000 * fares[..done].sum(earlier => sold_freely(earlier, possible_days, now))

    // The other side of the ratio covers the same days.
    invariant usually_sold.units
      == 20_000 + fares[..done].sum(earlier => usual_while_free(earlier, possible_days, now))

    spec (sold_before, usual_before) = (sold.units, usually_sold.units)
    is_open = open_days(fare.sales, now)
    for day in 0..day_count {
      invariant sold.units == sold_before + 1000 * sold_freely(fare, day, now)
      invariant usually_sold.units == usual_before + usual_while_free(fare, day, now)

      if is_open.get(day) == true and fare.usual.on(day) is some(usual) {
        sold += whole_bookings(fare.sales.bookings(day))
        usually_sold += usual
      }
    }
  }

  Strength.from_ratio(sold.units, usually_sold.units, :half_up) else panic("a ratio of counts fits")
}

fn curve_of(fare: Fare, strength: Strength, is_called_off: Bool, now: Moment) -> Curve {
  proved require strength >= 0 and has_sound_closures(fare.sales, now)
  claim is_curve(result, fare, strength, is_called_off, now)
  claim if is_called_off or fare.sales.schedule.departs_at <= now { result.total.to_come == 0 }

  schedule = fare.sales.schedule
  var days = List<Point>(), to_date = Figures(0, 0, 0), unfilled_days = 0
  for done, day in schedule.days_begun(schedule.departs_at) {
    invariant days.size == done and is_sum(to_date, days)
    invariant if are_within_sales(fare.sales.holds, schedule) {
      to_date.recorded == added_by(fare.sales.holds, schedule, schedule.first_day() + 1 - done)
    }

    (on_day, is_unfilled) = forecast_day(fare, day, strength, is_called_off, now)
    if is_unfilled { unfilled_days += 1 }
    to_date = to_date.plus(on_day)
    days.push(Point { days_before: day, usual: fare.usual.on(day), on_day, to_date })
  }

  Curve { fare: fare.name, total: to_date, unfilled_days, days }
}

// Also returns whether the day is unfilled, which is when it needs a usual figure and has none.
fn forecast_day(
  fare: Fare,
  day: Day,
  strength: Strength,
  is_called_off: Bool,
  now: Moment,
) -> (Figures, Bool) {
  proved require strength >= 0 and has_sound_closures(fare.sales, now)
  claim is_day(result.0, fare, day, strength, is_called_off, now)
  claim result.0.recorded == added_on(fare.sales, day)
  claim result.1 == lacks_usual(fare, day, is_called_off, now)
  claim if is_called_off or cutoff(fare.sales.schedule, day) <= now.micros() {
    result.0.to_come == 0
  }

  // **Never twice.** What's unseen and to come together is at most the demand of the day's time on
  // sale, give or take their rounding. A day that has yet to begin has nothing unseen.
  claim if fare.usual.on(day) is some(usual) {
    (result.0.unseen.units + result.0.to_come.units - 1) * 1000 * 86_400_000_000
      <= usual.units * strength.units * time_on_sale(fare.sales.schedule, day)
  }

  claim if now.micros() <= cutoff(fare.sales.schedule, day + 1) { result.0.unseen == 0 }

  sales = fare.sales
  proof closed_time_has_passed(sales.closures, sales.schedule, day, now)
  closed = closed_micros(sales.closures, sales.schedule, day)
  to_come = if is_called_off { 0 } else { sales.schedule.micros_to_come(day, now) }
  recorded = sales.additions(day)
  usual = fare.usual.on(day) else return (Figures(recorded, 0, 0), closed > 0 or to_come > 0)

  proof shares_fit(usual.units * strength.units, closed, to_come, time_on_sale(sales.schedule, day))
  seen = whole_bookings(sales.bookings_while_closed(day))
  unseen = max(demand_during(closed, usual, strength) - seen, 0)
  (Figures(recorded, unseen, demand_during(to_come, usual, strength)), false)
}

// The demand in this much of a day, if it's spread evenly. The whole product is rounded just once.
fn demand_during(micros: Int, usual: Bookings, strength: Strength) -> Bookings {
  proved require micros >= 0 and usual >= 0 and strength >= 0
  claim result >= 0
    and is_rounded(result.units, usual.units * strength.units * micros, 1000 * 86_400_000_000)

  // Both factors are in thousandths, so their product is in millionths.
  units = (usual.units * strength.units).mul_div(micros, 1000 * micros_per_day, :half_up)
  Bookings.units(units else panic("a share of a day's demand fits"))
}

spec fn has_sound_closures(sales: FareSales, now: Moment) -> Bool {
  are_apart(sales.closures) and are_past(sales.closures, sales.schedule, now)
}

// A flight is on sale for at most 730 days, so its days are among the 731 from day 0 to day 730.
// Claims use this and not `day_count`, so that a mistake in that makes a proof fail.
const possible_days = 731

// **Only free days.** A fare's day counts on both sides of a strength or on neither, and never if
// the fare was closed for any of it.
spec fn is_strength(strength: Strength, fares: [Fare], now: Moment) -> Bool {
  sold = fares.sum(fare => sold_freely(fare, possible_days, now))
  usual = fares.sum(fare => usual_while_free(fare, possible_days, now))
  is_rounded(strength.units, 1_000_000 * (sold + 20), usual + 20_000)
}

spec fn sold_freely(fare: Fare, until_day: Int, now: Moment) -> Int {
  range_list(0, until_day).sum(day => {
    if stayed_open(fare.sales, day, now) and usual_units(fare, day) is not none {
      booked_on(fare.sales, day)
    } else {
      0
    }
  })
}

// In thousandths.
spec fn usual_while_free(fare: Fare, until_day: Int, now: Moment) -> Int {
  range_list(0, until_day).sum(day => {
    if stayed_open(fare.sales, day, now) and usual_units(fare, day) is some(usual) {
      usual
    } else {
      0
    }
  })
}

spec fn usual_units(fare: Fare, day: Int) -> Int? {
  if 0 <= day < possible_days and fare.usual.on(day) is some(usual) { usual.units } else { none }
}

spec fn is_curve(
  shown: Curve,
  fare: Fare,
  strength: Strength,
  is_called_off: Bool,
  now: Moment,
) -> Bool {
  FareSales { schedule, holds, .. } = fare.sales
  first_day = day_at(schedule, schedule.on_sale_at)

  // **No day missing.** The days count down by one from the first day of sale to day 0.
  has_every_day = shown.days.size == first_day + 1 and every index, point in shown.days {
    point.days_before == first_day - index
      and point.usual == fare.usual.on(point.days_before)
      and is_day(point.on_day, fare, point.days_before, strength, is_called_off, now)
  }

  // **Nothing left out.** Each total sums the days so far, and the last has every addition.
  adds_up = (every index, point in shown.days { is_sum(point.to_date, shown.days[..index + 1]) })
    and is_sum(shown.total, shown.days)
    and (shown.total.recorded == holds.size or not are_within_sales(holds, schedule))
    and shown.unfilled_days
      == shown.days.count(point => lacks_usual(fare, point.days_before, is_called_off, now))

  shown.fare == fare.name and has_every_day and adds_up
}

spec fn is_day(
  shown: Figures,
  fare: Fare,
  day: Day,
  strength: Strength,
  is_called_off: Bool,
  now: Moment,
) -> Bool {
  opaque
  closed = time_closed(fare.sales.closures, fare.sales.schedule, day)
  ahead = time_to_come(fare, day, is_called_off, now)
  seen = booked_while_closed(fare.sales, day)
  shown.recorded == added_on(fare.sales, day) and match fare.usual.on(day) {
    none => shown.unseen == 0 and shown.to_come == 0
    some(usual) => {
      whole_day = usual.units * strength.units
      is_remainder(shown.unseen.units, 1000 * seen, whole_day * closed, 1000 * 86_400_000_000)
        and is_rounded(shown.to_come.units, whole_day * ahead, 1000 * 86_400_000_000)
    }
  }
}

spec fn lacks_usual(fare: Fare, day: Day, is_called_off: Bool, now: Moment) -> Bool {
  fare.usual.on(day) is none
    and (was_closed_on(fare.sales.closures, fare.sales.schedule, day)
      or time_to_come(fare, day, is_called_off, now) > 0)
}

// In microseconds.
spec fn time_to_come(fare: Fare, day: Int, is_called_off: Bool, now: Moment) -> Int {
  schedule = fare.sales.schedule
  from = max(cutoff(schedule, day + 1), max(now.micros(), schedule.on_sale_at.micros()))
  if is_called_off { 0 } else { max(cutoff(schedule, day) - from, 0) }
}

spec fn time_on_sale(schedule: Schedule, day: Int) -> Int {
  max(cutoff(schedule, day) - max(cutoff(schedule, day + 1), schedule.on_sale_at.micros()), 0)
}

spec fn is_sum(sum: Figures, points: [Point]) -> Bool {
  sum.recorded == points.sum(point => point.on_day.recorded)
    and sum.unseen.units == points.sum(point => point.on_day.unseen.units)
    and sum.to_come.units == points.sum(point => point.on_day.to_come.units)
}

proof fn shares_fit(rate: Int, closed: Int, to_come: Int, on_sale: Int) {
  require rate >= 0 and closed + to_come <= on_sale
  claim rate * closed + rate * to_come <= rate * on_sale
}
