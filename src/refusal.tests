test "an event's refusal has its own name as its code" {
  for refusal in Refusal.all {
    expect (refusal.name == "{refusal.code}") == (refusal is not :fare_removed | :departs_too_early)
  }
}
