// Values that several modules' tests share.
import ./flight { Flight, Route }
import ./schedule { Schedule }

pub const departure = Moment.from_seconds(1_804_248_000)  // Friday 2027-03-05, at 12:00 UTC

// A flight from London to New York, which is on sale for ten days.
pub fn flight(departs_at: Moment = departure) -> Flight {
  Flight {
    route: Route { origin: "LHR", destination: "JFK" },
    schedule: Schedule { on_sale_at: departs_at - 240h, departs_at },
    utc_offset: 0,
    fares: ["Y", "Q"],
  }
}
