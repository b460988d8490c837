// The reasons that something from the feed can be refused. The feed is sent the case's name.
pub type Refusal =
  | unknown_flight
  | unknown_fare
  | before_sales_open  // a booking would be older than the start of its flight's sales
  | in_the_future
  | already_booked
  | not_booked
  | out_of_order  // it's older than the passenger's last event on that flight
  | same_flight   // a flight change leads to the flight that it comes from
  | id_reused     // a different event already has this id
