import server/scenarios
import /src/main { as_analyst, as_manager, with_server }

with scenarios

const route: Str = `{"origin":"LHR","destination":"JFK"}`

test "a manager defines, replaces and deletes groups and holidays" {
  with_server(() => {
    for (kind, body) in [
      ("groups", "\{\"routes\":[{route}]}"),
      ("holidays", `{"periods":[{"first":"2027-03-26","last":"2027-03-29"}]}`),
    ] {
      saved = as_manager().put("/{kind}/spring", body)
      expect saved.status() == 201
      expect as_manager().put("/{kind}/spring", body).status() == 200
      expect as_analyst().get("/{kind}").json_at("{kind}.spring") == saved.body
      expect as_manager().delete("/{kind}/spring").status() == 204
      expect as_manager().delete("/{kind}/spring").status() == 404
      expect as_analyst().get("/{kind}").json_at(kind) == `{}`
    }
  })
}

test "a group or a holiday that makes no sense is refused" {
  with_server(() => {
    for setting in [
      `"min_flights":0`,
      `"min_flights":53`,
      `"weekdays":["friday"]`,
      `"hours":[24]`,
      `"tolerance_percent":-1`,
    ] {
      expect as_manager().put("/groups/g", "\{\"routes\":[{route}],{setting}}").status() == 400
    }

    expect as_manager().put("/groups/g", `{"routes":[]}`).status() == 400
    expect as_manager().put("/groups/g", "\{\"routes\":[{route},{route}]}").status() == 400
    backward = `{"periods":[{"first":"2027-03-26","last":"2027-03-25"}]}`
    expect as_manager().put("/holidays/h", backward).status() == 400
  })
}
