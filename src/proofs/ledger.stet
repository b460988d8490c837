// Lemmas for the ledger's claims.
part of ledger

// A walk that's in order of keys, and has just one flight's rows, is that part of the table.
proof fn are_the_stored_seats(ledger: Ledger, flight_id: Str, rows: [(SeatKey, Seat)]) {
  require every i in 1..rows.size { rows[i - 1].0 < rows[i].0 }
  require every (key, seat) in rows {
    key.0 == flight_id and identical(ledger.seats.row(key), some(seat))
  }

  require every key: SeatKey {
    if key.0 == flight_id and ledger.seats.row(key) is some(seat) { rows.has((key, seat)) }
  }

  claim rows.flat_map(((_, seat)) => seat.holds) == ledger.stored_holds(flight_id)

  all = ledger.seats.entries()
  own = all.filter(row => row.0.0 == flight_id)
  filter_keeps_order(all, flight_id)
  same_members_sorted(rows, own, (a, b) => a.0 < b.0)
}

proof fn filter_keeps_order(rows: [(SeatKey, Seat)], flight_id: Str) {
  require rows.strictly_sorted((a, b) => a.0 < b.0)
  claim rows.filter(row => row.0.0 == flight_id).strictly_sorted((a, b) => a.0 < b.0)
}
