import tasks
import server/scenarios { power_loss, start }
import ./scenes { Sample, booking_at, cancel, fare_event, report, send, with_samples }
import /src/event { Booking, Cancellation, FlightChange }
import /src/flight { Name }
import /src/main { as_analyst, as_feed, post_events, put_flight, with_server }
import /src/samples { booking, change }

with scenarios

// The sample flight change, at a time that has passed when a scene starts.
fn move() -> FlightChange { FlightChange { ..change(), at: booking().at + 1h } }

fn with_flights(scene: fn()) {
  with_server(() => {
    for id in ["A", "B"] { expect put_flight(id).status() == 201 }
    scene()
  })
}

test "an event that's sent again is counted as a duplicate, even after a power failure" {
  with_flights(() => {
    expect post_events([:booking(booking()), :booking(booking())]).body
      == `{"recorded":1,"duplicates":1}`
    power_loss()
    start([])
    expect post_events([:booking(booking()), :flight_change(move())]).body
      == `{"recorded":1,"duplicates":1}`
  })
}

test "a refused event is named, and nothing in its batch is saved" {
  with_flights(() => {
    refused = post_events([:booking(booking()), :flight_change(FlightChange { ..move(), to: "C" })])
    expect refused.status() == 409
    expect refused.text_at("error") == "unknown_flight" and refused.text_at("field") == "events[1]"
    expect post_events([:booking(booking()), :flight_change(move())]).int_at("recorded") == 2
  })
}

fn net_on_day_0(flight: Sample) -> Int { report(flight, "curve").int_at("days.30.on_day.net") }

test "nobody joins a flight over 48 hours after it departs, but its other events are accepted" {
  with_samples([:e, :a, :b], () => {
    deadline = Sample.e.departure() + 48h
    (on_e, on_a) = (booking_at("e", 2, deadline), scenes.booking(:a, 1, day: 9))
    for booked in [on_e, on_a] { send(:booking(booked)) }

    for late in [
      Event.booking(booking_at("e", 2, deadline + 1s)),
      scenes.change(on_a, :e, deadline + 1s),
    ] {
      refused = post_events([:booking(booking_at("e", 5, deadline - 1h)), late])
      expect refused.status() == 409 and refused.text_at("error") == "after_departure"
      expect net_on_day_0(:e) == 2 and report(:a, "pace").int_at("net") == 1
    }

    at = deadline + 24h
    cancel(Booking { ..on_e, passengers: ["p0"] }, at)
    send(scenes.change(Booking { ..on_e, passengers: ["p1"] }, :a, at))
    send(:fare_closed(fare_event("e", at)))
    expect net_on_day_0(:e) == 0
  })
}

test "of several changes that race for one passenger, just one is made" {
  with_flights(() => {
    expect post_events([:booking(booking())]).status() == 200
    statuses = simulate(only: [], () => {
      tasks.map_index(
        3,
        i => post_events([:flight_change(FlightChange { ..move(), id: "try{i}" })]).status(),
      )
    })

    expect statuses.sorted() == [200, 409, 409]
  })
}

test "a malformed or oversized batch gets 400" {
  with_flights(() => {
    valid = json.encode(Batch { events: [:booking(booking())] })
    for (right, wrong) in [
      (`"bo"`, `"ann"`),
      (`"ann","bo"`, ""),
      (`"type":"booking"`, `"type":"upgrade"`),
      (`"id":"booked",`, ""),
    ] {
      expect as_feed().post("/events", valid.replace(right, wrong)).status() == 400
    }

    crowd = Booking { ..booking(), passengers: List.filled_by(1000, i => "p{i}") }
    expect post_events(List.filled(6, Event.booking(crowd))).status() == 400
    expect post_events(List.filled(1001, Event.booking(booking()))).status() == 400
  })
}

fn net_bookings(flight: Str) -> Int {
  curve = as_analyst().get("/flights/{flight}/curve")
  curve.int_at("days.{curve.int_at("days.size") - 1}.to_date.net")
}

test "whatever fails, a flight change is whole, is kept once acknowledged, and is made once" {
  set_time_limit(120s)
  with_flights(() => {
    expect post_events([:booking(booking())]).status() == 200
    reply = simulate(() => post_events([:flight_change(move())]))

    expect net_bookings("A") + net_bookings("B") == 2
    if reply.end is :status(200) { expect net_bookings("B") == 1 }

    expect post_events([:flight_change(move())]).status() == 200
    expect net_bookings("A") == 1 and net_bookings("B") == 1
  })
}

table Leg | id: Str | other: Str {
  a       | "A"     | "B"
  b       | "B"     | "A"
}

table Party | names: Str {
  ann       | "ann"
  bo        | "bo"
  both      | "ann bo"
}

type Action = book | cancel | change_flight
data Step { action: Action, leg: Leg, party: Party, is_sent_twice: Bool }
type Steps = List<Step> where it.size <= 16

fn Step.event(self, id: Name) -> Event {
  (at, flight, passengers) = (booking().at, @leg.id, @party.names.words().map(name => Name(name)))
  match @action {
    :book => :booking(Booking { ..booking(), id, flight, passengers })
    :cancel => :cancellation(Cancellation { id, at, booking: "PNR", flight, passengers })
    :change_flight =>
      :flight_change(FlightChange { ..change(), id, at, from: flight, to: @leg.other, passengers })
  }
}

test "the server agrees with a plain list of who is on which flight" (steps: Steps) {
  with_flights(() => {
    var aboard = List<(Text, Text)>()
    for index, step in steps {
      var next = copy aboard, is_valid = true
      for name in step.party.names.words() {
        if step.action is not :book {
          leaving: (Text, Text) = (step.leg.id, name)
          is_valid = is_valid and next.has(leaving)
          next.retain(entry => entry != leaving)
        }

        if step.action is not :cancel {
          joining: (Text, Text) =
            (if step.action is :book { step.leg.id } else { step.leg.other }, name)
          is_valid = is_valid and not next.has(joining)
          next.push(joining)
        }
      }

      if is_valid { aboard = next }
      for _ in 0..if step.is_sent_twice { 2 } else { 1 } {
        expect post_events([step.event("e{index}")]).status() == if is_valid { 200 } else { 409 }
      }

      for leg in Leg.all {
        expect net_bookings(leg.id) == aboard.count(entry => entry.0 == leg.id)
      }
    }
  })
}
