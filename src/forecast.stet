// Forecasts a flight's final demand from what its peers usually sell, scaled to how well it's
// selling itself.
import ./demand { Bookings, FareSales }
import ./usual { Usual, open_days }

// One fare on the flight, and what its peers usually sell in it.
pub data Fare { name: Text, sales: FareSales, usual: Usual }

pub type Strength = Decimal(3)

// This is added to both sides of a strength, so that a few early bookings don't swing it.
const steadying_sales: Bookings = 20

// The flight's sales over its usual sales, in all its fares, on the days when it could sell freely.
pub fn strength_of(fares: [Fare], now: Moment) -> Strength {
  var sold = steadying_sales, usually_sold = steadying_sales
  for fare in fares {
    for day, is_open in open_days(fare.sales, now) {
      if is_open and fare.usual.on(day) is some(usual) {
        sold += Bookings.units(1000 * fare.sales.bookings(day))
        usually_sold += usual
      }
    }
  }

  Strength.from_ratio(sold.units, usually_sold.units, :half_up) else panic("a ratio of counts fits")
}
