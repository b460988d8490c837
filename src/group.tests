import ./samples

fn march(first: time.Day, last: time.Day) -> Period {
  Period {
    first: time.Date { year: 2027, month: 3, day: first },
    last: time.Date { year: 2027, month: 3, day: last },
  }
}

test "a group goes by the local date and hour" {
  friday_noon = samples.flight()
  saturday_at_one = Flight { ..friday_noon, utc_offset: 13 * 60 }
  whole_route = Group { routes: [friday_noon.route] }
  for group in [
    Group { ..whole_route, weekdays: [:sat] },
    Group { ..whole_route, hours: [1] },
    Group { ..whole_route, periods: [march(1, 4), march(6, 6)] },
  ] {
    expect group.has(saturday_at_one) and not group.has(friday_noon)
  }

  expect whole_route.has(friday_noon)
  expect not whole_route.has(Flight {
    ..friday_noon,
    route: Route { origin: "JFK", destination: "LHR" },
  })
}

test "a holiday covers its dates, at either end of a route" {
  flight = samples.flight()
  expect Holiday { periods: [march(5, 5)] }.has(flight)
  expect not Holiday { periods: [march(1, 4), march(6, 9)] }.has(flight)
  expect Holiday { periods: [march(5, 5)], airports: [each("LHR", "JFK")] }.has(flight)
  expect not Holiday { periods: [march(5, 5)], airports: ["CDG"] }.has(flight)
}
