// The owner's cases of a flight's pace against one that the analyst names, and then the odd ones.
import server/scenarios { Reply, wait }
import ./scenes {
  Sample, book, booking, cancel, change, fields, put_group, put_holiday, report, resend, send,
  with_samples,
}
import /src/group { Group }
import /src/main { TestFlight, as_analyst, as_feed, as_manager, put_flight }
import /src/samples { to_boston, to_new_york }

with scenarios

fn with_five_flights(scene: fn()) {
  with_samples([:a, :b, :c, :l, :x], () => {
    for (flight, count) in [(Sample.a, 20), (:b, 30), (:c, 40), (:l, 50), (:x, 37)] {
      book(flight, count, day: 9)
    }

    cancel(booking(:l, 4, day: 9), Sample.l.at(6))
    book(:l, 25, day: 2)
    scene()
  })
}

fn put_narrow_group() {
  put_group("narrow", Group { routes: [to_new_york], min_flights: 4, tolerance_percent: 0 })
}

fn ask(query: Str) -> Reply { report(:c, "pace?{query}") }

// C's status, net and usual net on day 4, how many flights were compared, and which are listed.
fn summary(query: Str) -> Text {
  reply = ask(query)
  expect reply.status() == 200 and reply.int_at("days_before") == 4
  fields(reply, ["status", "net", "usual_net", "flights_compared", "compared_with.flights"])
}

test "a flight that's ahead of its peers is behind last year's, for just that request" {
  with_five_flights(() => {
    at_first = ask("").body
    expect summary("") == "ahead 40 25 2 [a,b]"
    expect ask("against=l").body
      == `{"flight":"c","days_before":4,"net":40,"usual_net":46.000,"flights_compared":1,`
        + `"status":"behind","compared_with":{"group":null,"holidays":[],"flights":["l"]}}`
    expect ask("").body == at_first
  })
}

test "the named flight may be on another route, and still on sale" {
  with_five_flights(() => { expect summary("against=x") == "on_pace 40 37 1 [x]" })
}

test "the flight's group gives the tolerances, but its min_flights doesn't apply" {
  with_five_flights(() => {
    put_narrow_group()
    expect summary("") == "unknown 40 null 3 [l,a,b]"
    expect summary("against=x") == "ahead 40 37 1 [x]"
    expect ask("against=x").text_at("compared_with.group") == "narrow"
  })
}

test "another group's tolerances can be asked for, if the flight itself is in it" {
  with_five_flights(() => {
    put_narrow_group()
    put_group("wide", Group { routes: [to_new_york], tolerance_percent: 20 })
    expect summary("against=l") == "behind 40 46 1 [l]"
    expect summary("against=l&group=wide") == "on_pace 40 46 1 [l]"

    put_group("other", Group { routes: [to_boston] })
    expect ask("against=x&group=other").status() == 409
  })
}

test "a holiday flight can be compared with an ordinary one" {
  with_five_flights(() => {
    put_holiday("fair", :c)
    expect summary("") == "unknown 40 null 0 []"
    expect summary("against=b") == "ahead 40 30 1 [b]"
    expect ask("against=b").json_at("compared_with.holidays") == `["fair"]`
  })
}

test "a change between the two flights counts on each by its own days" {
  with_five_flights(() => {
    send(change(booking(:b, 10, day: 9), to: :c, at: Sample.b.at(8)))
    expect summary("against=b") == "ahead 50 20 1 [b]"
    expect summary("against=l") == "on_pace 50 46 1 [l]"
  })
}

test "against has to name one other flight, and only analysts and managers may ask" {
  with_five_flights(() => {
    expect ask("against=nowhere").status() == 404
    for bad in ["c", "a,b", "", "%20", "a".repeat(65), "a&against=b"] {
      refused = ask("against={bad}")
      expect refused.status() == 400 and refused.text_at("field") == "against"
    }

    expect as_manager().get("/flights/c/pace?against=l").body == ask("against=l").body
    expect as_feed().get("/flights/c/pace?against=l").status() == 403
  })
}

test "the errors for a flight or a group are the same with against" {
  with_five_flights(() => {
    put_group("other", Group { routes: [to_boston] })
    for path in [
      "nowhere/pace?group=", "c/pace?group=nowhere", "c/pace?group=other", "c/pace?group=a,b",
    ] {
      without = as_analyst().get("/flights/{path}")
      for named in ["l", "c", "nowhere", ""] {
        refused = as_analyst().get("/flights/{path}&against={named}")
        expect refused.status() == without.status() and refused.body == without.body
      }
    }
  })
}

test "no other route takes against" {
  with_five_flights(() => {
    reports =
      ["curve", "demand", "demand/Q", "forecast", "forecast/Q"].map(name => "/flights/c/{name}")
    for path in reports + ["/pace", "/forecasts"] {
      for named in ["l", "a,b"] {
        refused = as_analyst().get("{path}?against={named}")
        expect refused.status() == 400 and refused.text_at("field") == "against"
      }
    }
  })
}

test "a called-off flight isn't compared with even if it's named, but has a pace of its own" {
  with_five_flights(() => {
    resend(:l, called_off: true)
    expect summary("against=l") == "unknown 40 null 0 []"
    expect report(:l, "pace?against=a").json_at("usual_net") == "20.000"

    resend(:l)
    expect summary("against=l") == "behind 40 46 1 [l]"
  })
}

test "the pace is unknown until the named flight has reached the same day" {
  with_five_flights(() => {
    expect report(:l, "pace?against=c").body
      == `{"flight":"l","days_before":0,"net":71,"usual_net":null,"flights_compared":0,`
        + `"status":"unknown","compared_with":{"group":null,"holidays":[],"flights":["c"]}}`
    wait(84h)
    expect report(:l, "pace?against=c").json_at("usual_net") == "40.000"
  })
}

test "the pace is unknown if either flight wasn't on sale by the end of that day" {
  with_five_flights(() => {
    day_4_ends = Sample.c.departure() - 96h
    for (id, on_sale_at) in [("in-time", day_4_ends), ("late", day_4_ends + 1us)] {
      expect put_flight(id, TestFlight { ..Sample.c.flight(), on_sale_at: "{on_sale_at}" }).status()
        == 201
    }

    expect summary("against=in-time") == "ahead 40 0 1 [in-time]"
    expect summary("against=late") == "unknown 40 null 0 [late]"
    expect as_analyst().get("/flights/late/pace?against=l").body
      == `{"flight":"late","days_before":4,"net":0,"usual_net":null,"flights_compared":0,`
        + `"status":"unknown","compared_with":{"group":null,"holidays":[],"flights":["l"]}}`
  })
}
