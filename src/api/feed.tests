import tasks
import server/scenarios { power_loss, start }
import /src/event { Booking, FlightChange }
import /src/main { as_feed, post_events, put_flight, with_server }
import /src/samples { booking, change }

with scenarios

// The sample flight change, at a time that has passed when a scene starts.
fn move() -> FlightChange { FlightChange { ..change(), at: booking().at + 1h } }

fn with_flights(scene: fn()) {
  with_server(() => {
    for id in ["A", "B"] { expect put_flight(id).status() == 201 }
    scene()
  })
}

test "an event that's sent again is counted as a duplicate, even after a power failure" {
  with_flights(() => {
    expect post_events([:booking(booking()), :booking(booking())]).body
      == `{"recorded":1,"duplicates":1}`
    power_loss()
    start([])
    expect post_events([:booking(booking()), :flight_change(move())]).body
      == `{"recorded":1,"duplicates":1}`
  })
}

test "a refused event is named, and nothing in its batch is saved" {
  with_flights(() => {
    refused = post_events([:booking(booking()), :flight_change(FlightChange { ..move(), to: "C" })])
    expect refused.status() == 409
    expect refused.text_at("error") == "unknown_flight" and refused.text_at("field") == "events[1]"
    expect post_events([:booking(booking()), :flight_change(move())]).int_at("recorded") == 2
  })
}

test "of several changes that race for one passenger, just one is made" {
  with_flights(() => {
    expect post_events([:booking(booking())]).status() == 200
    statuses = simulate(only: [], () => {
      tasks.map_index(
        3,
        i => post_events([:flight_change(FlightChange { ..move(), id: "try{i}" })]).status(),
      )
    })

    expect statuses.sorted() == [200, 409, 409]
  })
}

test "a malformed or oversized batch gets 400" {
  with_flights(() => {
    valid = json.encode(Batch { events: [:booking(booking())] })
    for (right, wrong) in [
      (`"bo"`, `"ann"`),
      (`"ann","bo"`, ""),
      (`"type":"booking"`, `"type":"upgrade"`),
      (`"id":"booked",`, ""),
    ] {
      expect as_feed().post("/events", valid.replace(right, wrong)).status() == 400
    }

    crowd = Booking { ..booking(), passengers: List.filled_by(1000, i => "p{i}") }
    expect post_events(List.filled(6, Event.booking(crowd))).status() == 400
    expect post_events(List.filled(1001, Event.booking(booking()))).status() == 400
  })
}
