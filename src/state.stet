// What the server saves, and the rules that it follows. Rows are held in memory, and each change is
// synced to a log on disk before the reply is sent.
import server/members
import server/saved_state
import server/store
import ../share/plan { has_passed, Plan }
import ./roles { Role }

// A form shows the message that follows each `where`.
pub type UserName = Text
  where not it.is_blank() and it.char_count() <= 100, "Enter a name of up to 100 characters."

pub type DistrictName = Text
  where not it.is_blank() and it.char_count() <= 60, "Enter a name of up to 60 characters."

pub data District { name: DistrictName }

pub type State {
  // By user id. Show these to others, and not email addresses.
  pub names: store.Table<Text, UserName> = store.Table(),
  pub race: Plan? = none,
  pub districts: store.Table<Text, District> = store.Table(),  // by id
}

pub State is store.Tables

pub const database = saved_state.Database<State>.new()

// Users sign in with an email address that they've shown is theirs. Their session is in a cookie.
pub const store_options: saved_state.Options = saved_state.Options {
  members: members.Options {
    token_transport: :cookie,
    names: :confirmed_emails,
    // So that an admin who leaves can be removed by another. Any admin can then demote or disable
    // the rest, so say that in your README.
    top_role: Role.admin.rank(),
  },
}

pub State is saved_state.Stored {
  keeps_members = true
  keeps_jobs = true
  staff_role = Role.organizer.rank()  // The lowest rank for an export that takes `Staff`.

  // This runs after every change, whichever mutation, job or sign-up made it. If a rule is broken,
  // nothing is saved. state.tests breaks each on purpose.
  fn rules(before: State, after: State, edit tx: saved_state.Tx) {
    State { names, race, districts } = after
    is_organizer = tx.role >= Role.organizer.rank()

    only_own_name = names.all_changes(before.names, (member_id, _, _) => member_id == tx.user_id)
    tx.guard_rule("only organizers can set someone else's name", only_own_name or is_organizer)

    kept_districts = tx.keeps_rule(
      "only organizers change the districts",
      is_organizer or districts.all_changes(before.districts, (_, _, _) => false),
    )
    proved require kept_districts

    is_same_plan = race == before.race
    kept_plan = tx.keeps_rule("only organizers change the plan", is_organizer or is_same_plan)
    proved require kept_plan

    kept_future = tx.keeps_rule(
      "nobody plans a race for a day that has passed",
      is_same_plan or not after.is_over(tx.now),
    )
    proved require kept_future
  }

  // A new release also tests these on all the rows that it starts with, from an empty `before`.
  fn invariants(before: State, after: State, edit checks: saved_state.Checks) {
    kept_course = checks.keeps_rule(
      "every segment is in a district that exists",
      after.knows_its_districts() or not before.knows_its_districts(),
    )
    proved require kept_course
  }
}

pub fn State.is_over(self, now: Moment) -> Bool {
  @race is some(race) and has_passed(race.timing.date, now)
}

pub fn State.knows_its_districts(self) -> Bool {
  race = @race else return true
  race.course.all(segment => @districts.has(segment.district_id))
}
