// These tests run the real server on a simulated network, disk and clock. Each starts just after
// 09:00 UTC on Monday 2027-03-01. The tests of each route in api/ share the helpers here.
import json
import server/scenarios { Reply, TestClient, anonymous, as_user }
import ./event { Event }

pub fn with_server(scene: fn()) {
  tokens = [
    "FEED_TOKENS=feed:token-of-feed-for-tests",
    "ANALYST_TOKENS=ana:token-of-ana-for-tests",
    "MANAGER_TOKENS=max:token-of-max-for-tests",
  ]
  scenarios.run(main, settings: tokens, scene)
}

fn client(name: Str) -> TestClient {
  as_user(name).with_header("authorization", "Bearer token-of-{name}-for-tests")
}

pub fn as_feed() -> TestClient { client("feed") }
pub fn as_analyst() -> TestClient { client("ana") }
pub fn as_manager() -> TestClient { client("max") }

pub data TestFlight is json.Json {
  origin: Text = "LHR",
  destination: Text = "JFK",
  on_sale_at: Text = "2027-01-01T00:00:00Z",
  departs_at: Text = "2027-03-05T12:00:00Z",
  fares: List<Text> = ["Y", "Q"],
}

pub fn put_flight(id: Str, flight: TestFlight = TestFlight {}) -> Reply {
  as_feed().put("/flights/{id}", json.encode(flight))
}

pub fn post_events(events: List<Event>) -> Reply {
  as_feed().post("/events", json.object().put("events", events).finish())
}

test "each role may call only its own routes" with scenarios {
  with_server(() => {
    routes: List<(Str, Str, List<Text>)> = [
      ("PUT", "/flights/A", ["feed"]),
      ("POST", "/events", ["feed"]),
      ("PUT", "/groups/g", ["max"]),
      ("DELETE", "/groups/g", ["max"]),
      ("PUT", "/holidays/h", ["max"]),
      ("DELETE", "/holidays/h", ["max"]),
      ("GET", "/groups", ["ana", "max"]),
      ("GET", "/holidays", ["ana", "max"]),
      ("GET", "/flights/A/demand", ["ana", "max"]),
      ("GET", "/flights/A/demand/Q", ["ana", "max"]),
      ("GET", "/pace", ["ana", "max"]),
      ("GET", "/flights/A/pace", ["ana", "max"]),
      ("GET", "/flights/A", ["ana", "max"]),
      ("GET", "/flights/A/curve", ["ana", "max"]),
    ]

    for (method, path, allowed) in routes {
      expect anonymous().call(method, path, "").status() == 401
      expect client("stranger").call(method, path, "").status() == 401
      for caller in [as_feed(), as_analyst(), as_manager()] {
        status = caller.call(method, path, "").status()
        expect status != 401 and (status != 403) == allowed.has(caller.name)
      }
    }
  })
}
