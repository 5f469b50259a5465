// What the server saves, and the rules that it follows. Rows are held in memory, and each change is
// synced to a log on disk before the reply is sent.
import server/members
import server/private_rows { Private }
import server/saved_state
import server/store
import ../share/plan { has_passed, Plan }
import ./roles { Role }

// A form shows the message that follows each `where`.
pub type UserName = Text
  where not it.is_blank() and it.char_count() <= 100, "Enter a name of up to 100 characters."

pub type DistrictName = Text
  where not it.is_blank() and it.char_count() <= 60, "Enter a name of up to 60 characters."

pub data District { name: DistrictName }

pub data PostIndexes { district: store.Index<Text> }

pub PostIndexes is store.Indexes<Text, Text> {
  fn add_keys(edit self, _user_id: Text, district_id: Text) { @district.add(district_id) }
}

pub type Message = Text
  where not it.is_blank() and it.char_count() <= 2_000,
    "Write something, in up to 2,000 characters."

// `appointed` and `dismissed` have the officer's name, and `renamed` the district's old one.
pub type Event = appointed(Text) | dismissed(Text) | renamed(Text) | wrote(Message)

pub data Entry { author_id: Text, at: Moment, event: Event }

pub type State {
  // By user id. Show these to others, and not email addresses.
  pub names: store.Table<Text, UserName> = store.Table(),
  pub race: Plan? = none,
  pub districts: store.Table<Text, District> = store.Table(),  // by id

  // Each officer's district, by their user id.
  pub posts: store.Table<Text, Text, store.InMemory, PostIndexes> = store.Table(),

  // By district and id. An entry's owner is its district.
  pub history: store.Table<(Text, Text), Private<Entry>> = store.Table(),
}

pub State is store.Tables

pub const database = saved_state.Database<State>.new()

// Users sign in with an email address that they've shown is theirs. Their session is in a cookie.
pub const store_options: saved_state.Options = saved_state.Options {
  members: members.Options {
    token_transport: :cookie,
    names: :confirmed_emails,
    // So that an admin who leaves can be removed by another. Any admin can then demote or disable
    // the rest, so say that in your README.
    top_role: Role.admin.rank(),
  },
}

pub State is saved_state.Stored {
  keeps_members = true
  keeps_jobs = true
  staff_role = Role.organizer.rank()  // The lowest rank for an export that takes `Staff`.

  // This runs after every change, whichever mutation, job or sign-up made it. If a rule is broken,
  // nothing is saved. state.tests breaks each on purpose.
  fn rules(before: State, after: State, edit tx: saved_state.Tx) {
    State { names, race, districts, posts, history } = after
    is_organizer = tx.role >= Role.organizer.rank()

    only_own_name = names.all_changes(before.names, (member_id, _, _) => member_id == tx.user_id)
    tx.guard_rule("only organizers can set someone else's name", only_own_name or is_organizer)

    kept_districts = tx.keeps_rule(
      "only organizers change the districts and their officers",
      is_organizer
        or (districts.all_changes(before.districts, (_, _, _) => false)
          and posts.all_changes(before.posts, (_, _, _) => false)),
    )
    proved require kept_districts

    is_same_plan = race == before.race
    kept_plan = tx.keeps_rule("only organizers change the plan", is_organizer or is_same_plan)
    proved require kept_plan

    kept_future = tx.keeps_rule(
      "nobody plans a race for a day that has passed",
      is_same_plan or not after.is_over(tx.now),
    )
    proved require kept_future

    kept_history = tx.keeps_rule(
      "the history is never changed",
      history.all_old_rows(before.history, _ => false),
    )
    proved require kept_history
  }

  // A new release also tests these on all the rows that it starts with, from an empty `before`.
  fn invariants(before: State, after: State, edit checks: saved_state.Checks) {
    kept_course = checks.keeps_rule(
      "every segment is in a district that exists",
      after.knows_its_districts() or not before.knows_its_districts(),
    )
    proved require kept_course

    State { districts, posts, .. } = after
    posts_are_real = posts.all_new_values(before.posts, id => copy id, id => districts.has(id))
      and districts.all_changes(before.districts, (id, _, _) => {
        districts.has(id) or posts.count_by(it => it.district, id) == 0
      })

    kept_posts = checks.keeps_rule("an officer's district exists", posts_are_real)
    proved require kept_posts
  }
}

pub fn State.is_over(self, now: Moment) -> Bool {
  @race is some(race) and has_passed(race.timing.date, now)
}

pub fn State.knows_its_districts(self) -> Bool {
  race = @race else return true
  race.course.all(segment => @districts.has(segment.district_id))
}
