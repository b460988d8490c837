// Which names each route's query may have, from README.md's table of routes.
import server/scenarios { served_routes }
import /src/main { as_analyst, put_flight, with_server }

with scenarios

// Returns none for a route that doesn't look at its query. A new route has to be listed here.
fn names_taken(route: Str) -> List<Text>? {
  match route {
    "/flights/:id/curve" => some(["fare"])
    "/flights/:id/pace" => some(["group", "against"])
    "/flights/:id/demand" | "/flights/:id/demand/:fare" => some(["group"])
    "/flights/:id/forecast" | "/flights/:id/forecast/:fare" => some(["group"])
    "/pace" => some(["status", "group", "limit", "from"])
    "/forecasts" => some(["group", "limit", "from"])
    "/flights/:id" | "/groups" | "/holidays" | "/healthz" => none
    else => panic("{route} isn't listed")
  }
}

// Every name that some route takes, with a value that suits it.
const known: List<(Text, Text)> = [
  ("fare", "Q"),
  ("group", ""),
  ("against", "B"),
  ("status", "ahead"),
  ("limit", "5"),
  ("from", ""),
]

type Short = Text where it.size <= 100

test "a route that reads its query takes just its own names" (name: Short, value: Short) {
  with_server(() => {
    for id in ["A", "B"] { expect put_flight(id).status() == 201 }
    var params = copy known
    if not known.any(param => param.0 == name) { params.push((name, value)) }

    for (method, route) in served_routes() {
      if method != "GET" { continue }
      path = route.replace(":id", "A").replace(":fare", "Q")
      for (sent_name, sent_value) in params {
        reply =
          as_analyst().get("{path}?{sent_name.percent_encode()}={sent_value.percent_encode()}")
        if names_taken(route) is some(names) and not names.has(sent_name) {
          expect reply.status() == 400
          expect if sent_name == "" {
            not reply.body.contains(`"field"`)
          } else {
            reply.text_at("field") == sent_name
          }
        } else {
          expect reply.status() == 200
        }
      }
    }
  })
}
