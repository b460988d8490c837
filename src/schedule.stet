// When a flight is on sale, and how that time is divided into days before departure.

// Airlines sell about a year ahead. This limits how long a curve can be.
pub const max_days_on_sale = 730

pub data Schedule { on_sale_at: Moment, departs_at: Moment } where is_valid(on_sale_at, departs_at)

pub fn is_valid(on_sale_at: Moment, departs_at: Moment) -> Bool {
  0s < departs_at - on_sale_at <= 24h * max_days_on_sale
}
