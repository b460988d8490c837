fn at(second: Int) -> Movement { Movement { at: Moment.from_seconds(second) } }

test "a passenger can book, cancel and book again, even in one instant" {
  var seat = Seat()
  seat.add("Q", at(5))
  seat.remove(at(5))
  expect not seat.is_held()
  seat.add("Y", at(5))
  expect seat.is_held() and seat.holds.map(hold => hold.fare) == ["Q", "Y"]
}

test "nobody is added or removed twice" {
  var seat = Seat()
  expect seat.remove(at(1)) fails :not_booked
  seat.add("Q", at(1))
  expect seat.add("Y", at(2)) fails :already_booked
  seat.remove(at(3))
  expect seat.remove(at(4)) fails :not_booked
}

test "a passenger's events are taken only in order" {
  var seat = Seat()
  seat.add("Q", at(5))
  expect seat.remove(at(4)) fails :out_of_order
  seat.remove(at(9))
  expect seat.add("Q", at(8)) fails :out_of_order
}
