// The stored data, and the rules that every change to it has to keep.
import server/rules
import server/saved_state { Tx }
import server/store
import ./access
import ./group { Group, Holiday }
import ./ledger { Ledger }

// These are listed without pages, and every report looks through them.
const max_groups = 2000
const max_holidays = 200

pub type State {
  pub ledger: Ledger = Ledger(),
  pub groups: store.Table<Text, Group> = store.Table(),
  pub holidays: store.Table<Text, Holiday> = store.Table(),
}

pub State is store.Tables

pub const database = saved_state.Database<State>.new()

// `booked_flights` isn't saved, so this has to run at each start. It goes in batches, since one
// large change would take several times the memory.
pub fn restore_booked_flights() {
  ids = database.state().ledger.flights.all().keys()
  for batch in ids.chunks(1000) {
    database.change(rules.no_caller(), (state, tx) => {
      tx.allow_when_full()
      for id in batch { state.ledger.restore_if_booked(id) }
    })
  }
}

pub State is saved_state.Stored {
  fn rules(before: State, after: State, edit tx: Tx) {
    // A new table won't compile until it's listed here.
    State {
      ledger: Ledger { flights, seats, fare_changes, events, booked_flights: _ },
      groups,
      holidays,
    } = after

    by_feed = tx.role == access.feed_role
    only_feed = flights.all_changes(before.ledger.flights, (_, _, _) => by_feed)
      and seats.all_changes(before.ledger.seats, (_, _, _) => by_feed)
      and fare_changes.all_changes(before.ledger.fare_changes, (_, _, _) => by_feed)
      and events.all_changes(before.ledger.events, (_, _, _) => by_feed)
    tx.guard_rule("only the feed changes flights and bookings", only_feed)

    events_stay = events.all_old_rows(before.ledger.events, _ => false)
    kept_events_stay = tx.keeps_rule("no event is edited or removed", events_stay)
    proved require kept_events_stay

    fares_stay = flights.all_changes(before.ledger.flights, (_, was, now) => {
      earlier = was else return true
      now is some(later) and earlier.fares.all(fare => later.fares.has(fare))
    })

    tx.guard_rule("no flight or fare is removed", fares_stay)

    // These are proved for every route, and never run.
    if not tx.skips_proof {
      proved require after.ledger.keeps_history(before.ledger)
      proved require after.ledger.keeps_additions_in_time(before.ledger)
      proved require if before.ledger.is_valid() and fares_stay { after.ledger.is_valid() }
      proved require if before.ledger.lists_only_booked_flights() {
        after.ledger.lists_only_booked_flights()
      }

      proved require if before.ledger.tracks_booked_flights() {
        after.ledger.tracks_booked_flights()
      }
    }

    by_manager = tx.role == access.manager_role
    only_managers = groups.all_changes(before.groups, (_, _, _) => by_manager)
      and holidays.all_changes(before.holidays, (_, _, _) => by_manager)
    tx.guard_rule("only a manager changes groups and holidays", only_managers)

    within_quota = groups.size() <= max_groups and holidays.size() <= max_holidays
    tx.guard_rule(
      "groups and holidays have quotas",
      within_quota,
      message: "there are too many groups or holidays",
    )
  }
}
