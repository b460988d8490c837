// The stored data, and the rules that every change to it has to keep.
import server/saved_state { Tx }
import server/store
import ./access
import ./ledger { Ledger }

pub type State { pub ledger: Ledger = Ledger() }
pub State is store.Tables

pub const database = saved_state.Database<State>.new()

pub State is saved_state.Stored {
  fn rules(before: State, after: State, edit tx: Tx) {
    // A new table won't compile until it's listed here.
    State { ledger: Ledger { flights, seats, fare_changes, events } } = after

    by_feed = tx.role == access.feed_role
    only_feed = flights.all_changes(before.ledger.flights, (_, _, _) => by_feed)
      and seats.all_changes(before.ledger.seats, (_, _, _) => by_feed)
      and fare_changes.all_changes(before.ledger.fare_changes, (_, _, _) => by_feed)
      and events.all_changes(before.ledger.events, (_, _, _) => by_feed)
    tx.guard_rule("only the feed changes flights and bookings", only_feed)

    events_stay = events.all_old_rows(before.ledger.events, _ => false)
    tx.guard_rule("no event is edited or removed", events_stay)

    fares_stay = flights.all_changes(before.ledger.flights, (_, was, now) => {
      earlier = was else return true
      now is some(later) and earlier.fares.all(fare => later.fares.has(fare))
    })

    tx.guard_rule("no flight or fare is removed", fares_stay, message: "a fare can't be removed")
  }
}
