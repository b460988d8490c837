// One passenger's history on one flight. Every total is counted from these, so there's no stored
// total that could disagree with them.
import server/store
import ./refusal { Refusal }

// A passenger joining or leaving a flight. It `is_change` if it's one half of a flight change.
pub data Movement { at: Moment, is_change: Bool = false }

// A time for which a passenger held a seat. A cancellation is part of the addition that it undoes,
// so it can't come first, happen twice or be counted in another fare.
pub data Hold { fare: Text, added: Movement, removed: Movement? = none }
  where not (removed is some(end) and end.at < added.at)

pub type Seat { pub readonly holds: List<Hold> = [] }
  // A passenger never holds two seats on one flight at once.
  claim every i in 1..@holds.size { @holds[i - 1].has_ended_by(@holds[i].added.at) }

pub Seat is store.Row

pub fn Hold.has_ended_by(self, at: Moment) -> Bool { @removed is some(end) and end.at <= at }

// The time that a report on these holds has to reach. It's `now`, unless the feed's clock is ahead
// of ours and has dated a movement later.
pub fn reported_until(holds: [Hold], now: Moment) -> Moment {
  claim now <= result and every hold in holds { last_moved(hold) <= result }
  claim result == now or any hold in holds { last_moved(hold) == result }

  var latest = now
  for hold in holds { latest = max(latest, hold.removed?.at else hold.added.at) }
  latest
}

pub spec fn last_moved(hold: Hold) -> Moment {
  if hold.removed is some(end) { end.at } else { hold.added.at }
}

pub fn Seat.new() -> Seat { Seat {} }

pub fn Seat.is_held(self) -> Bool { @holds.last() is some(hold) and hold.removed is none }

// The passenger had no seat, and now has one.
pub spec fn is_added_once(before: [Hold], after: [Hold], fare: Str, movement: Movement) -> Bool {
  not (before.last() is some(latest) and latest.removed is none)
    and after.size == before.size + 1
    and after[..before.size] == before
    and after[before.size].fare == fare
    and after[before.size].added == movement
    and after[before.size].removed is none
}

// The passenger had a seat, and has now given it up.
pub spec fn is_removed_once(before: [Hold], after: [Hold], movement: Movement) -> Bool {
  last = before.size - 1
  before.size > 0
    and before[last].removed is none
    and after.size == before.size
    and after[..last] == before[..last]
    and after[last].fare == before[last].fare
    and after[last].added == before[last].added
    and after[last].removed == some(movement)
}

pub fn Seat.add(edit self, fare: Str, movement: Movement) {
  claim succeeds == (old @holds).last_items(1).all(hold => hold.has_ended_by(movement.at))
  claim if succeeds {
    is_added_once(old @holds, @holds, fare, movement)
  } else {
    @holds == old @holds
  }

  if @holds.last() is some(latest) {
    end = latest.removed else fail Refusal.already_booked
    if movement.at < end.at { fail Refusal.out_of_order }
  }

  @holds.push(Hold { fare, added: movement })
}

pub fn Seat.remove(edit self, movement: Movement) {
  claim succeeds
    == (old @holds).last_items(1).any(hold => hold.removed is none and hold.added.at <= movement.at)
  claim if succeeds { is_removed_once(old @holds, @holds, movement) } else { @holds == old @holds }

  if not @is_held() { fail Refusal.not_booked }
  edit latest = @holds[@holds.size - 1]
  if movement.at < latest.added.at { fail Refusal.out_of_order }
  latest.removed = movement
}
