// These tests run the real server on a simulated network, disk and clock. Each starts just after
// 09:00 UTC on Monday 2027-03-01. The tests in api/ share the helpers here, and those in
// api/scenes.tests.
import json
import server/access_test { Customer }
import server/request_search
import server/scenarios { Reply, TestClient, anonymous, as_user }
import ./event { Event, FareEvent, FlightChange }
import ./samples

pub fn with_server(scene: fn()) {
  tokens = [
    "FEED_TOKENS=feed:token-of-feed-for-tests",
    "ANALYST_TOKENS=ana:token-of-ana-for-tests",
    "MANAGER_TOKENS=max:token-of-max-for-tests",
  ]
  scenarios.run(main, settings: tokens, scene)
}

fn client(name: Str) -> TestClient {
  as_user(name).with_header("authorization", "Bearer token-of-{name}-for-tests")
}

pub fn as_feed() -> TestClient { client("feed") }
pub fn as_analyst() -> TestClient { client("ana") }
pub fn as_manager() -> TestClient { client("max") }

pub data TestFlight is json.Json {
  origin: Text = "LHR",
  destination: Text = "JFK",
  on_sale_at: Text = "2027-01-01T00:00:00Z",
  departs_at: Text = "2027-03-05T12:00:00Z",
  fares: List<Text> = ["Y", "Q"],
  called_off: Bool? = none,
}

pub fn put_flight(id: Str, flight: TestFlight = TestFlight {}) -> Reply {
  as_feed().put("/flights/{id}", json.encode(flight))
}

pub fn post_events(events: List<Event>) -> Reply {
  as_feed().post("/events", json.object().put("events", events).finish())
}

test "each role may call only its own routes" with scenarios {
  with_server(() => {
    routes: List<(Str, Str, List<Text>)> = [
      ("PUT", "/flights/A", ["feed"]),
      ("POST", "/events", ["feed"]),
      ("PUT", "/groups/g", ["max"]),
      ("DELETE", "/groups/g", ["max"]),
      ("PUT", "/holidays/h", ["max"]),
      ("DELETE", "/holidays/h", ["max"]),
      ("GET", "/groups", ["ana", "max"]),
      ("GET", "/holidays", ["ana", "max"]),
      ("GET", "/flights/A/demand", ["ana", "max"]),
      ("GET", "/flights/A/demand/Q", ["ana", "max"]),
      ("GET", "/flights/A/forecast", ["ana", "max"]),
      ("GET", "/flights/A/forecast/Q", ["ana", "max"]),
      ("GET", "/forecasts", ["ana", "max"]),
      ("GET", "/pace", ["ana", "max"]),
      ("GET", "/flights/A/pace", ["ana", "max"]),
      ("GET", "/flights/A", ["ana", "max"]),
      ("GET", "/flights/A/curve", ["ana", "max"]),
    ]

    for (method, path, allowed) in routes {
      expect anonymous().call(method, path, "").status() == 401
      expect client("stranger").call(method, path, "").status() == 401
      for caller in [as_feed(), as_analyst(), as_manager()] {
        status = caller.call(method, path, "").status()
        expect status != 401 and (status != 403) == allowed.has(caller.name)
      }
    }
  })
}

// Gives the search below a working request of each kind to start from.
fn set_up_airline(name: Str) -> Customer {
  _ = put_flight("A")
  _ = put_flight("B", TestFlight { departs_at: "2027-02-26T12:00:00Z" })
  at = samples.booking().at
  _ = post_events([:booking(samples.booking())])
  _ = post_events([:flight_change(FlightChange { ..samples.change(), at })])
  _ = post_events([:fare_closed(FareEvent { id: "closed", at: at - 100h, flight: "A", fare: "Q" })])
  _ = as_manager().put("/groups/{name}", `{"routes":[{"origin":"LHR","destination":"JFK"}]}`)
  _ = as_manager()
    .put("/holidays/{name}", `{"periods":[{"first":"2027-02-01","last":"2027-03-31"}]}`)
  _ = as_analyst().get("/flights/A/pace?group={name}&against=B")
  _ = as_analyst().get("/flights/A/demand/Q?group={name}")
  _ = as_analyst().get("/flights/A/forecast/Q?group={name}")
  Customer { people: [as_feed(), as_manager(), as_analyst()] }
}

test "no sequence of requests breaks a rule or gets a 500" (seed: request_search.Seed)
    with scenarios {
  request_search.run(with_server, seed, set_up_airline)
}

test "every report works for flights at the ends of the calendar" with scenarios {
  with_server(() => {
    for (on_sale_at, departs_at) in [
      ("0000-01-01T00:00:00Z", "0000-01-01T00:00:01-23:59"),
      ("9999-01-01T00:00:00Z", "9999-12-31T23:59:59+23:59"),
      ("2027-01-01T00:00:00Z", "2027-01-01T00:00:00.000001Z"),
    ] {
      id = on_sale_at.first_bytes(4)
      expect put_flight(id, TestFlight { on_sale_at, departs_at }).status() == 201
      for report in ["curve", "pace", "demand", "demand/Q", "forecast", "forecast/Q"] {
        expect as_analyst().get("/flights/{id}/{report}").status() == 200
      }
    }
  })
}
