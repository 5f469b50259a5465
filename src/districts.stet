// The districts that a course can cross, which the organizers keep.
import calls { Edit, Seen }
import server/backend { Staff, Tx }
import ./history
import ./notices
import ./state { District, State }

pub type DistrictName = state.DistrictName

pub data NamedDistrict { key id: Text, name: DistrictName }

export mutation add(_: Staff, edit db: State, edit tx: Tx, name: DistrictName) -> Text {
  id = tx.new_id()
  check_name_is_free(db, id, name)
  db.districts.insert(id, District { name })
  id
}

export mutation rename(
  _: Staff,
  edit db: State,
  edit tx: Tx,
  id: Text,
  name: Edit<DistrictName>,
) -> DistrictName {
  // Its officers are told exactly when its name changes, once, and with both names.
  claim if succeeds {
    (notices.tell_password_holders called) == (db.districts.row(id) != (old db).districts.row(id))
  }

  claim before notices.tell_password_holders(shown, _, district_id, topic) {
    not notices.tell_password_holders called
      and identical(shown.posts, (old db).posts)
      and district_id == id
      and topic is :renamed(told)
      and (old db).districts.row(id)?.name == told.was
      and shown.districts.row(id)?.name == told.now
  }

  old_name = find(db, id).name
  new_name = name.over(old_name)
  if new_name == old_name { return new_name }
  check_name_is_free(db, id, new_name)
  db.districts.put(id, District { name: new_name })
  names = notices.Renaming { was: old_name, now: new_name }
  notices.tell_password_holders(db, edit tx, id, :renamed(names))
  history.record(edit db, edit tx, id, :renamed(old_name))
  new_name
}

export mutation remove(_: Staff, edit db: State, seen: Seen<NamedDistrict>) {
  id = seen.value.id
  seen.check_unchanged(NamedDistrict { id, name: find(db, id).name })
  if db.race is some(race) and race.crosses(id) {
    fail calls.invalid("The course still runs through this district. Change the plan first.")
  }

  if db.consents.has(id) {
    fail calls.invalid("This district has answered, so it's kept for the record.")
  }

  if db.posts.count_by(it => it.district, id) > 0 {
    fail calls.invalid("This district still has an officer. Remove them first.")
  }

  db.districts.remove(id)
}

pub fn find(db: State, id: Str) -> District {
  db.districts.get(id) else fail calls.not_found("That district has been removed.")
}

fn check_name_is_free(db: State, id: Str, name: Str) {
  if db.has_namesake(id, name) {
    fail calls.invalid("There's already a district with that name.", field: "name")
  }
}
