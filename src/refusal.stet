// The reasons that something from the feed can be refused.
import error

pub table Refusal   | message: Literal {
  unknown_flight    | "that flight hasn't been sent"
  unknown_fare      | "the flight has no such fare"
  before_sales_open | "a booking can't be older than the start of its flight's sales"
  after_departure   | "it's dated more than 48 hours after that flight departs"
  in_the_future     | "its time is in the future"
  already_booked    | "a passenger is already booked on that flight"
  not_booked        | "a passenger isn't booked on that flight"
  out_of_order      | "it's older than a passenger's last event on that flight"
  same_flight       | "a flight change has to lead to another flight"
  id_reused         | "a different event already has this id"
  fare_removed      | "a fare can't be removed"
  departs_too_early | "a passenger was added more than 48 hours after the new departure"
}

pub fn Refusal.error(self) -> error.Error {
  match self {
    :fare_removed => error.conflict("{@message}", code: "conflict")
    :departs_too_early => error.conflict("{@message}", code: "after_departure")
    else => error.conflict("{@message}", code: "{self}")
  }
}
