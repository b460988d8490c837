// These tests break the rules in `State.rules` on purpose. The routes never do, so nothing else
// would notice if a rule were weakened or removed.
import ./flight { Flight }
import ./samples

// Returns whether the rules let someone with this role make this edit, starting from a State that
// has the flights A and B.
fn is_allowed(role: Int, make_edit: fn(edit State)) -> Bool {
  is_allowed_from(samples.ledger(), role, make_edit)
}

fn is_allowed_from(ledger: Ledger, role: Int, make_edit: fn(edit State)) -> Bool {
  before = State { ledger: copy ledger }
  var after = copy before, tx = saved_state.fake_tx("someone", samples.departure, role)
  make_edit(edit after)
  saved_state.run_rules(before, after, edit tx)
  tx.broken_rule is none
}

test "only the feed changes flights and bookings" {
  role = each(0..=access.manager_role)
  is_feed = role == access.feed_role
  expect is_allowed(role, state => state.ledger.put_flight("C", samples.flight())) == is_feed
  expect is_allowed(role, state => {
    _ = state.ledger.record(:booking(samples.booking()), samples.departure)
  }) == is_feed
}

test "no event, flight or fare is removed, as it would be by going back to an older ledger" {
  older = samples.ledger()
  var newer = copy older
  match each("event", "flight", "fare") {
    "event" => expect newer.record(:booking(samples.booking()), samples.departure)
    "flight" => newer.put_flight("C", samples.flight())
    else => newer.put_flight("A", Flight { ..samples.flight(), fares: ["Y", "M", "Q"] })
  }

  expect is_allowed_from(older, access.feed_role, state => state.ledger = copy newer)
  expect not is_allowed_from(newer, access.feed_role, state => state.ledger = copy older)
}

test "only a manager changes groups and holidays" {
  role = each(0..=access.manager_role)
  is_manager = role == access.manager_role
  group = Group { routes: [samples.flight().route] }
  expect is_allowed(role, state => state.groups.put("g", group)) == is_manager
  expect is_allowed(role, state => state.holidays.put("h", Holiday { periods: [] })) == is_manager
}

test "groups and holidays have quotas" {
  extra = each(0, 1)
  (group, holiday) = (Group { routes: [samples.flight().route] }, Holiday { periods: [] })
  expect is_allowed(
    access.manager_role,
    state => for i in 0..2000 + extra { state.groups.put("{i}", group) },
  ) == (extra == 0)
  expect is_allowed(
    access.manager_role,
    state => for i in 0..200 + extra { state.holidays.put("{i}", holiday) },
  ) == (extra == 0)
}
