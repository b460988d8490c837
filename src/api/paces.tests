import server/scenarios { wait }
import ./fridays { with_fridays }
import /src/main { as_analyst, as_manager }

with scenarios

test "a flight that's ahead falls behind once it passes the day of its peers' rush" {
  with_fridays(() => {
    expect as_analyst().get("/flights/mar05/pace").body
      == `{"flight":"mar05","days_before":5,"net":12,"usual_net":5.500,"flights_compared":2,`
        + `"status":"ahead","compared_with":{"group":null,"holidays":[],"flights":["feb19","feb26"]}}`
    wait(96h)
    expect as_analyst().get("/flights/mar05/pace").text_at("status") == "behind"
  })
}

test "a new holiday changes what's usual at once" {
  with_fridays(() => {
    half_term = `{"periods":[{"first":"2027-02-15","last":"2027-02-19"}]}`
    expect as_manager().put("/holidays/half-term", half_term).status() == 201
    expect as_analyst().get("/flights/mar05/pace").json_at("usual_net") == "7.000"
    expect as_analyst().get("/flights/feb19/pace").json_at("compared_with.holidays")
      == `["half-term"]`
  })
}
