// The route that the reservation feed posts its events to.
import error
import json { Json }
import server/http { Request, Response }
import server/verbs { Verbs }
import /src/access { Feed }
import /src/event { Event }
import /src/state { database }

pub fn add_routes(edit router: http.Router<Text>) {
  router.with(http.Options { max_body: 1 << 20, cpu: 2s }, group => {
    // allow(mass-assignment): every field of a stored event is the feed's to set.
    group.write("POST /events", post)
  })
}

// Other writers wait while a batch is recorded, so its size is limited.
type Events = List<Event>
  where it.size <= 1000 and it.sum(event => event.passenger_count()) <= 5000,
    "must be at most 1000 events, with at most 5000 passengers in all"

data Batch is Json { events: Events }
data Receipt is Json { recorded: Int, duplicates: Int }

// A batch is one change, so either all of it is saved or none is.
fn post(feed: Feed, request: Request, batch: Batch) -> Response {
  database.write(request, feed.caller, (state, tx) => {
    var recorded = 0
    for index, event in batch.events {
      is_new = state.ledger.record(event, tx.now) catch refusal {
        fail error.with_field(refusal.error(), "events[{index}]")
      }

      if is_new { recorded += 1 }
    }

    http.json_of(200, Receipt { recorded, duplicates: batch.events.size - recorded })
  })
}
