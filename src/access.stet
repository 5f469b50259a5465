// Who may see and do what. An export that's only for organizers takes `Staff`, and every other one
// asks here.
import calls
import server/backend { User }
import server/private_rows { Private }
import ./roles { Role }
import ./state { State }

pub fn is_organizer(user: User) -> Bool { user.role >= Role.organizer.rank() }

// The district that they answer for.
pub fn own_district(db: State, user: User) -> Text? {
  if is_organizer(user) { none } else { db.posts.get(user.id) }
}

pub fn check_may_answer(db: State, user: User, district_id: Str) {
  claim succeeds == (user.role < Role.organizer.rank() and db.posts.row(user.id) == district_id)

  if own_district(db, user) != district_id {
    fail calls.forbidden("Only this district's own officer can answer for it.")
  }
}

pub fn check_may_see_course(db: State, user: User) {
  if not is_organizer(user) and own_district(db, user) is none {
    fail calls.forbidden("You don't answer for a district. Ask an organizer to appoint you.")
  }
}

pub fn may_open(db: State, user: User, district_id: Str) -> Bool {
  is_organizer(user) or own_district(db, user) == district_id
}

pub fn check_may_open(db: State, user: User, district_id: Str) {
  if not may_open(db, user, district_id) {
    fail calls.forbidden("Only this district's officers and the organizers can see that.")
  }
}

// A private row's owner is its district.
pub fn read_private<T>(db: State, user: User, stored: Private<T>) -> read T? {
  from stored

  claim if result is not none {
    user.role >= Role.organizer.rank() or db.posts.row(user.id) == some(stored.owner)
  }

  if not may_open(db, user, stored.owner) { return none }
  stored.read(private_rows.read_as(stored.owner))
}
