// One departure, and the fares that are sold on it.
import json { Json }
import time
import ./schedule { Schedule }

// Anything that a caller names, such as a flight or a passenger. It's safe in a URL's path.
pub type Name = Text where is_name(it), "must be 1 to 64 letters, digits, hyphens or underscores"

fn is_name(text: Str) -> Bool {
  1 <= text.size <= 64 and text.bytes.all(c => c.is_letter() or c.is_digit() or c is '-' | '_')
}

pub type Airport = Text
  where it.size == 3 and it.bytes.all(c => c is 'A'..='Z'), "must be three capital letters"

pub type Fares = List<Name>
  where 1 <= it.size <= 52 and Set.of(it).size == it.size, "must be 1 to 52 different fares"

pub data Route is Json { origin: Airport, destination: Airport }

// `utc_offset` is the origin's, in minutes, at the time of departure.
pub data Flight {
  route: Route,
  schedule: Schedule,
  utc_offset: time.Offset,
  fares: Fares,
  called_off: Bool = false,
}

pub fn Flight.has_fare(self, fare: Str) -> Bool { @fares.any(sold => sold == fare) }

// The date and the hour of departure are those at the origin.
pub fn Flight.local_date(self) -> time.Date { time.date(@local_clock()) }
pub fn Flight.local_hour(self) -> time.Hour { time.time_of_day(@local_clock()).hour }

fn Flight.local_clock(self) -> Moment { @schedule.departs_at + 1m * @utc_offset }
