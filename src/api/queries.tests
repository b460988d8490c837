// Which names each route's query may have, from README.md's table of routes.
import server/scenarios { anonymous, served_routes }
import ./scenes { with_steady_sales }
import /src/main { as_analyst, as_feed, put_flight, with_server }

with scenarios

// Returns none for a route that doesn't look at its query. A new route has to be listed here.
fn names_taken(route: Str) -> List<Text>? {
  match route {
    "/flights/:id/curve" => some(["fare"])
    "/flights/:id/pace" => some(["group", "against"])
    "/flights/:id/demand" | "/flights/:id/demand/:fare" => some(["group"])
    "/flights/:id/forecast" | "/flights/:id/forecast/:fare" => some(["group"])
    "/pace" => some(["status", "group", "limit", "from"])
    "/forecasts" => some(["group", "limit", "from"])
    "/flights/:id" | "/groups" | "/holidays" | "/healthz" => none
    else => panic("{route} isn't listed")
  }
}

// Every name that some route takes, with a value that suits it.
const known: List<(Text, Text)> = [
  ("fare", "Q"),
  ("group", ""),
  ("against", "B"),
  ("status", "ahead"),
  ("limit", "5"),
  ("from", ""),
]

type Short = Text where it.size <= 100

test "a route that reads its query takes just its own names" (name: Short, value: Short) {
  with_server(() => {
    for id in ["A", "B"] { expect put_flight(id).status() == 201 }
    var params = copy known
    if not known.any(param => param.0 == name) { params.push((name, value)) }

    for (method, route) in served_routes() {
      if method != "GET" { continue }
      path = route.replace(":id", "A").replace(":fare", "Q")
      for (sent_name, sent_value) in params {
        reply =
          as_analyst().get("{path}?{sent_name.percent_encode()}={sent_value.percent_encode()}")
        if names_taken(route) is some(names) and not names.has(sent_name) {
          expect reply.status() == 400
          expect if sent_name == "" {
            not reply.body.contains(`"field"`)
          } else {
            reply.text_at("field") == sent_name
          }
        } else {
          expect reply.status() == 200
        }
      }
    }
  })
}

test "a name that a route doesn't take is refused, after the caller and before the flight" {
  with_steady_sales(() => {
    for (path, stray) in [
      ("/flights/c/pace?agianst=a", "agianst"),
      ("/flights/c/curve?Fare=Q", "Fare"),
      ("/flights/c/demand?grup=", "grup"),
      ("/flights/c/demand/Q?x", "x"),
      ("/flights/c/forecast/Q?x=1", "x"),
      ("/flights/nowhere/forecast?x=1", "x"),
      ("/flights/a,b/forecast?x=1", "x"),
      ("/flights/c/forecast/M?group=nowhere&x=1", "x"),
      ("/pace?against=a", "against"),
      ("/forecasts?status=ahead", "status"),
    ] {
      refused = as_analyst().get(path)
      expect refused.status() == 400 and refused.text_at("field") == stray
      expect as_feed().get(path).status() == 403 and anonymous().get(path).status() == 401
    }

    nameless = as_analyst().get("/pace?=1")
    expect nameless.status() == 400 and not nameless.body.contains(`"field"`)

    for path in ["/pace?", "/pace?group=&limit=5&", "/pace?%6cimit=5", "/healthz?x=1"] {
      expect as_analyst().get(path).status() == 200
    }
  })
}
