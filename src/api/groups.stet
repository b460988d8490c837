// The routes by which managers define comparison groups and holidays.
import error
import json { Json }
import server/http { Request, Response }
import server/verbs { Verbs }
import /src/access { Analyst, Manager }
import /src/flight { Name }
import /src/group { Group, Holiday }
import /src/state { database }

pub fn add_routes(edit router: http.Router<Text>) {
  router.read("GET /groups", list_groups)

  // allow(mass-assignment): every field of a group is a manager's to set.
  router.write("PUT /groups/:id", put_group)
  router.write("DELETE /groups/:id", delete_group)

  router.read("GET /holidays", list_holidays)

  // allow(mass-assignment): every field of a holiday is a manager's to set.
  router.write("PUT /holidays/:id", put_holiday)
  router.write("DELETE /holidays/:id", delete_holiday)
}

data Groups is Json { groups: Map<Text, Group> }

fn list_groups(_: Analyst, request: Request) -> Groups {
  database.read(request, state => Groups { groups: state.groups.all().to_map() })
}

fn put_group(manager: Manager, request: Request, id: Name, group: Group) -> Response {
  database.write(request, manager.caller, (state, _) => {
    is_new = not state.groups.has(id)
    state.groups.put(id, group)
    http.json_of(if is_new { 201 } else { 200 }, group)
  })
}

fn delete_group(manager: Manager, request: Request, id: Name) -> Response {
  database.write(request, manager.caller, (state, _) => {
    if not state.groups.has(id) { fail error.not_found() }
    state.groups.remove(id)
    http.empty(204)
  })
}

data Holidays is Json { holidays: Map<Text, Holiday> }

fn list_holidays(_: Analyst, request: Request) -> Holidays {
  database.read(request, state => Holidays { holidays: state.holidays.all().to_map() })
}

fn put_holiday(manager: Manager, request: Request, id: Name, holiday: Holiday) -> Response {
  database.write(request, manager.caller, (state, _) => {
    is_new = not state.holidays.has(id)
    state.holidays.put(id, holiday)
    http.json_of(if is_new { 201 } else { 200 }, holiday)
  })
}

fn delete_holiday(manager: Manager, request: Request, id: Name) -> Response {
  database.write(request, manager.caller, (state, _) => {
    if not state.holidays.has(id) { fail error.not_found() }
    state.holidays.remove(id)
    http.empty(204)
  })
}
