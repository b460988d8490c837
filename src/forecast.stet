// Forecasts a flight's final demand from what its peers usually sell, scaled to how well it's
// selling itself.
import json { Json }
import ./availability { are_apart, closed_micros }
import ./demand { Bookings, FareSales }
import ./schedule { Day, micros_per_day }
import ./usual { Usual, open_days }

// One fare on the flight, and what its peers usually sell in it.
pub data Fare { name: Text, sales: FareSales, usual: Usual }

pub type Strength = Decimal(3)

pub type Figures {
  pub readonly recorded: Int,
  pub readonly unseen: Bookings,
  pub readonly to_come: Bookings,
  pub readonly forecast: Bookings,
}

pub Figures is Json

fn Figures.new(recorded: Int, unseen: Bookings, to_come: Bookings) -> Figures {
  Figures {
    recorded,
    unseen,
    to_come,
    forecast: Bookings.units(1000 * recorded) + unseen + to_come,
  }
}

fn Figures.plus(self, other: Figures) -> Figures {
  Figures(@recorded + other.recorded, @unseen + other.unseen, @to_come + other.to_come)
}

pub data Point { days_before: Day, usual: Bookings?, on_day: Figures, to_date: Figures }
pub Point is Json { writes_null = true }

pub data Curve { fare: Text, total: Figures, unfilled_days: Int, days: List<Point> }
pub data Forecast { strength: Strength, total: Figures, fares: List<Curve> }

pub fn build(fares: [Fare], is_called_off: Bool, now: Moment) -> Forecast {
  proved require every fare in fares { are_apart(fare.sales.closures) }

  strength = strength_of(fares, now)
  curves = fares.map(fare => curve_of(fare, strength, is_called_off, now))
  var total = Figures(0, 0, 0)
  for curve in curves { total = total.plus(curve.total) }

  Forecast { strength, total, fares: curves }
}

// This is added to both sides of a strength, so that a few early bookings don't swing it.
const steadying_sales: Bookings = 20

// The flight's sales over its usual sales, in all its fares, on the days when it could sell freely.
fn strength_of(fares: [Fare], now: Moment) -> Strength {
  proved require every fare in fares { are_apart(fare.sales.closures) }

  var sold = steadying_sales, usually_sold = steadying_sales
  for fare in fares {
    for day, is_open in open_days(fare.sales, now) {
      if is_open and fare.usual.on(day) is some(usual) {
        sold += Bookings.units(1000 * fare.sales.bookings(day))
        usually_sold += usual
      }
    }
  }

  Strength.from_ratio(sold.units, usually_sold.units, :half_up) else panic("a ratio of counts fits")
}

fn curve_of(fare: Fare, strength: Strength, is_called_off: Bool, now: Moment) -> Curve {
  schedule = fare.sales.schedule
  var days = List<Point>(), to_date = Figures(0, 0, 0), unfilled_days = 0
  for day in schedule.days_begun(schedule.departs_at) {
    (on_day, is_unfilled) = forecast_day(fare, day, strength, is_called_off, now)
    if is_unfilled { unfilled_days += 1 }
    to_date = to_date.plus(on_day)
    days.push(Point { days_before: day, usual: fare.usual.on(day), on_day, to_date })
  }

  Curve { fare: fare.name, total: to_date, unfilled_days, days }
}

// Also returns whether the day is unfilled, which is when it needs a usual figure and has none.
fn forecast_day(
  fare: Fare,
  day: Day,
  strength: Strength,
  is_called_off: Bool,
  now: Moment,
) -> (Figures, Bool) {
  sales = fare.sales
  closed = closed_micros(sales.closures, sales.schedule, day)
  to_come = if is_called_off { 0 } else { sales.schedule.micros_to_come(day, now) }
  recorded = sales.additions(day)
  usual = fare.usual.on(day) else return (Figures(recorded, 0, 0), closed > 0 or to_come > 0)

  seen = Bookings.units(1000 * sales.bookings_while_closed(day))
  unseen = max(demand_during(closed, usual, strength) - seen, 0)
  (Figures(recorded, unseen, demand_during(to_come, usual, strength)), false)
}

// The demand in this much of a day, if it's spread evenly. The whole product is rounded just once.
fn demand_during(micros: Int, usual: Bookings, strength: Strength) -> Bookings {
  units = (usual.units * strength.units).mul_div(micros, 1000 * micros_per_day, :half_up)
  Bookings.units(units else panic("a share of a day's demand fits"))
}
