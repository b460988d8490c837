// The reasons that something from the feed can be refused.
import error

// A reply has `code` as its `error`. The last two are only for a resent flight, and have no codes
// of their own. Dropping a fare was first refused by a rule of the store, and keeps that reply.
// Departing too early breaks the same limit as a late booking does.
pub table Refusal   | code: Literal       | message: Literal {
  unknown_flight    | "unknown_flight"    | "that flight hasn't been sent"
  unknown_fare      | "unknown_fare"      | "the flight has no such fare"
  before_sales_open | "before_sales_open" | "a booking can't be older than the start of its flight's sales"
  after_departure   | "after_departure"   | "it's dated more than 48 hours after that flight departs"
  in_the_future     | "in_the_future"     | "its time is in the future"
  already_booked    | "already_booked"    | "a passenger is already booked on that flight"
  not_booked        | "not_booked"        | "a passenger isn't booked on that flight"
  out_of_order      | "out_of_order"      | "it's older than a passenger's last event on that flight"
  same_flight       | "same_flight"       | "a flight change has to lead to another flight"
  id_reused         | "id_reused"         | "a different event already has this id"
  fare_removed      | "conflict"          | "a fare can't be removed"
  departs_too_early | "after_departure"   | "a passenger was added more than 48 hours after the new departure"
}

pub fn Refusal.error(self) -> error.Error { error.conflict("{@message}", code: "{@code}") }
