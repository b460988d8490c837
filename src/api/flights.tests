import server/scenarios { kill, start }
import /src/main { TestFlight, as_analyst, put_flight, with_server }

with scenarios

test "a flight keeps its local time, can be retimed, and survives a crash" {
  with_server(() => {
    expect as_analyst().get("/flights/A").status() == 404
    expect put_flight("A").status() == 201
    expect put_flight("A", TestFlight { departs_at: "2027-03-05T23:30:00-05:00" }).status() == 200

    kill()
    start([])
    expect as_analyst().get("/flights/A").text_at("departs_at") == "2027-03-05T23:30:00-05:00"
  })
}

test "a flight that makes no sense is refused" {
  with_server(() => {
    for flight in [
      TestFlight { origin: "lhr" },
      TestFlight { fares: [] },
      TestFlight { fares: ["Y", "Y"] },
      TestFlight { fares: ["Y class"] },
      TestFlight { departs_at: "2027-03-05" },
      TestFlight { departs_at: "2027-01-01T00:00:00Z" },
      TestFlight { departs_at: "2028-12-31T00:00:01Z" },
    ] {
      expect put_flight("A", flight).status() == 400
    }

    expect put_flight("A", TestFlight { departs_at: "2028-12-31T00:00:00Z" }).status() == 201
  })
}

test "a flight shows that it's called off only if it was last sent so" {
  with_server(() => {
    for called_off in [none, some(true), none, some(true), some(false)] {
      expected = "{called_off else false}"
      expect put_flight("A", TestFlight { called_off }).json_at("called_off") == expected
      expect as_analyst().get("/flights/A").json_at("called_off") == expected
    }
  })
}
