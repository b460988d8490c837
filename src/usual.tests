import ./fare_sales { fare, open_peers }
import ./samples { departure }
import ./seat { Movement }

test "what's usual is the peers' average, and none without enough of them" {
  usual = Usual.of(open_peers(), 2, departure)
  expect [3, 2, 1, 0].map(day => usual.on(day)) == [0.5, 2.5, 0.5, 0.5]
  expect usual.on(9) == 0 and usual.on(each(10, 730)) is none
  expect Usual.of(open_peers(), 3, departure).on(2) is none
}

test "a peer is left out of just the days on which it closed, or wasn't on sale throughout" {
  var late_start = fare(-3, sold: [50])
  late_start.schedule.on_sale_at = late_start.schedule.departs_at - 71h
  peers = [
    fare(-1, sold: [80, 60, 30], closed: [(72, 48)]),
    fare(-2, closed: [(25, 23)]),
    late_start,
  ]
  usual = Usual.of(peers, 1, departure)
  expect [3, 2, 1, 0].map(day => usual.on(day)) == [0.5, 0, 0.5, 0]
}

test "a booking counts even if it's canceled or after departure, but a flight change doesn't" {
  var peer = fare(-1, sold: [5, 5, -5])
  peer.holds[0].removed = Movement { at: peer.schedule.departs_at }
  peer.holds[1].added.is_change = true
  expect Usual.of([peer], 1, departure).on(0) == 2
}

test "an average that's halfway between thousandths is rounded up" {
  peers = List.filled(15, fare(-1)) + [fare(-2, sold: [5])]
  expect Usual.of(peers, 1, departure).on(0) == 0.063
}
