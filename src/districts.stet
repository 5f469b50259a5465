// The districts that a course can cross, which the organizers keep.
import calls { Edit, Seen }
import unicode
import server/backend { Staff, Tx }
import ./history
import ./state { District, State }

pub type DistrictName = state.DistrictName

pub data NamedDistrict { key id: Text, name: DistrictName }

export mutation add(_: Staff, edit db: State, edit tx: Tx, name: DistrictName) -> Text {
  id = tx.new_id()
  check_name_is_free(db, id, name)
  db.districts.insert(id, District { name })
  id
}

export mutation rename(
  _: Staff,
  edit db: State,
  edit tx: Tx,
  id: Text,
  name: Edit<DistrictName>,
) -> DistrictName {
  old_name = find(db, id).name
  new_name = name.over(old_name)
  check_name_is_free(db, id, new_name)
  db.districts.put(id, District { name: new_name })
  if new_name != old_name { history.record(edit db, edit tx, id, :renamed(old_name)) }
  new_name
}

export mutation remove(_: Staff, edit db: State, seen: Seen<NamedDistrict>) {
  id = seen.value.id
  seen.check_unchanged(NamedDistrict { id, name: find(db, id).name })
  if db.race is some(race) and race.crosses(id) {
    fail calls.invalid("The course still runs through this district. Change the plan first.")
  }

  if db.consents.has(id) {
    fail calls.invalid("This district has answered, so it's kept for the record.")
  }

  if db.posts.count_by(it => it.district, id) > 0 {
    fail calls.invalid("This district still has an officer. Remove them first.")
  }

  db.districts.remove(id)
}

pub fn find(db: State, id: Str) -> District {
  db.districts.get(id) else fail calls.not_found("That district has been removed.")
}

fn check_name_is_free(db: State, id: Str, name: Str) {
  wanted = unicode.name_key(name)
  for row in db.districts.all() {
    if row.key() != id and unicode.name_key(row.value().name) == wanted {
      fail calls.invalid("There's already a district with that name.", field: "name")
    }
  }
}
