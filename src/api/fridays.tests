// A setup for the tests that give their times as dates, and not as days before departure.
import time
import ./scenes { booking_at, send }
import /src/main { TestFlight, put_flight, with_server }

// Takes a month, a day and an hour of 2027, as in "02-19T12".
pub fn moment(when: Str) -> Moment { time.parse("2027-{when}:00:00Z") else panic("that's a time") }

pub fn add_flight(id: Str, when: Str) {
  expect put_flight(id, TestFlight { departs_at: "{moment(when)}" }).status() == 201
}

pub fn sell(flight: Str, fare: Str, when: Str, count: Int) {
  send(:booking(booking_at(flight, count, moment(when), fare)))
}

// Four Fridays, of which two have flown. Ten days out, the first three had sold 4, 7 and 12.
pub fn with_fridays(scene: fn()) {
  with_server(() => {
    for (id, when) in [
      ("feb19", "02-19T12"),
      ("feb26", "02-26T12"),
      ("mar05", "03-05T12"),
      ("mar12", "03-12T12"),
    ] {
      add_flight(id, when)
    }

    sell("feb19", "Q", "02-09T08", 4)
    sell("feb26", "Q", "02-16T08", 7)
    sell("feb26", "Y", "02-25T08", 90)
    sell("mar05", "Y", "02-23T08", 12)
    scene()
  })
}
