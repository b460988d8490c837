// One passenger's history on one flight. Every total is counted from these, so there's no stored
// total that could disagree with them.
import server/store
import ./refusal { Refusal }

// A passenger joining or leaving a flight. It `is_change` if it's one half of a flight change.
pub data Movement { at: Moment, is_change: Bool = false }

// A time for which a passenger held a seat. A cancellation is part of the addition that it undoes,
// so it can't come first, happen twice or be counted in another fare.
pub data Hold { fare: Text, added: Movement, removed: Movement? = none }
  where not (removed is some(end) and end.at < added.at)

pub type Seat { pub readonly holds: List<Hold> = [] }
  // A passenger never holds two seats on one flight at once.
  claim every i in 1..@holds.size { @holds[i - 1].has_ended_by(@holds[i].added.at) }

pub Seat is store.Row

pub fn Hold.has_ended_by(self, at: Moment) -> Bool { @removed is some(end) and end.at <= at }

pub fn Seat.new() -> Seat { Seat {} }

pub fn Seat.is_held(self) -> Bool { @holds.last() is some(hold) and hold.removed is none }

pub fn Seat.add(edit self, fare: Str, movement: Movement) {
  claim succeeds == (old @holds).last_items(1).all(hold => hold.has_ended_by(movement.at))
  claim @holds == if succeeds { old @holds + [Hold { fare, added: movement }] } else { old @holds }

  if @holds.last() is some(latest) {
    end = latest.removed else fail Refusal.already_booked
    if movement.at < end.at { fail Refusal.out_of_order }
  }

  @holds.push(Hold { fare, added: movement })
}

pub fn Seat.remove(edit self, movement: Movement) {
  spec last = (old @holds).size - 1
  claim succeeds == ((old self).is_held() and (old @holds)[last].added.at <= movement.at)
  claim if succeeds {
    @holds == (old @holds)[..last] + [Hold { ..(old @holds)[last], removed: movement }]
  } else {
    @holds == old @holds
  }

  if not @is_held() { fail Refusal.not_booked }
  edit latest = @holds[@holds.size - 1]
  if movement.at < latest.added.at { fail Refusal.out_of_order }
  latest.removed = movement
}
