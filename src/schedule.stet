// When a flight is on sale, and how that time is divided into days before departure.

// Airlines sell about a year ahead. This limits how long a curve can be.
pub const max_days_on_sale = 730

pub data Schedule { on_sale_at: Moment, departs_at: Moment } where is_valid(on_sale_at, departs_at)

pub fn is_valid(on_sale_at: Moment, departs_at: Moment) -> Bool {
  0s < departs_at - on_sale_at <= 24h * max_days_on_sale
}

pub const micros_per_day = 86_400_000_000

// Day n is the 24 hours that end exactly n days before departure, so day 0 is the last.
pub type Day = Int where 0 <= it <= max_days_on_sale

// The size of a list that has an item for every day.
pub const day_count = max_days_on_sale + 1

// What's reported after departure, such as a no-show's cancellation, counts on day 0. So day 0 has
// the flight's final figures.
pub fn Schedule.day_of(self, at: Moment) -> Int {
  max(@departs_at.micros() - at.micros(), 0) / micros_per_day
}

pub fn Schedule.first_day(self) -> Day { @day_of(@on_sale_at) }

// Whether the flight was on sale on this day, and the day is over.
pub fn Schedule.has_completed(self, day: Day, now: Moment) -> Bool {
  day <= @first_day() and day >= @days_left(now)
}

// The days of sale that have begun, from the earliest to the latest.
pub fn Schedule.days_begun(self, now: Moment) -> List<Day> {
  claim result.size == max(day_at(self, @on_sale_at) + 1 - day_at(self, now), 0)
  claim every index, day in result { day == day_at(self, @on_sale_at) - index }

  var days = List<Day>()
  for day in reverse 0..@first_day() + 1 {
    invariant days.size == max(@first_day() + 1 - max(day, @day_of(now)), 0)

    if day >= @day_of(now) { days.push(day) }
  }

  days
}

// The time to departure, rounded up to whole days. It's also the latest day that's over.
pub fn Schedule.days_left(self, now: Moment) -> Int {
  max(@departs_at.micros() - now.micros(), 0).ceil_div(micros_per_day)
}

// How much of a day is after both now and the start of sales.
pub fn Schedule.micros_to_come(self, day: Day, now: Moment) -> Int {
  day_end = @departs_at.micros() - day * micros_per_day
  (day_end - max(now, @on_sale_at).micros()).clamp(0, micros_per_day)
}

// The time in microseconds that's exactly this many days before departure. Claims use this and not
// the methods above, so that a mistake in those makes a proof fail.
pub spec fn cutoff(schedule: Schedule, day: Int) -> Int {
  schedule.departs_at.micros() - day * 24 * 60 * 60 * 1_000_000
}

// The flight was on sale exactly this many days before its departure, and that time has come.
pub spec fn has_reached(schedule: Schedule, day: Int, now: Moment) -> Bool {
  schedule.on_sale_at.micros() <= cutoff(schedule, day) <= now.micros()
}

// Something at this time counts on this day or an earlier one. Day 0 has no end.
pub spec fn is_by(schedule: Schedule, day: Int, at: Moment) -> Bool {
  day == 0 or at.micros() <= cutoff(schedule, day)
}

pub spec fn is_on(schedule: Schedule, day: Int, at: Moment) -> Bool {
  is_by(schedule, day, at) and not is_by(schedule, day + 1, at)
}

pub spec fn day_at(schedule: Schedule, at: Moment) -> Int {
  claim result >= 0 and is_on(schedule, result, at)

  if at > schedule.departs_at {
    0
  } else {
    (cutoff(schedule, 0) - at.micros()) / (24 * 60 * 60 * 1_000_000)
  }
}
