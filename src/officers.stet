// Who answers for each district.
import calls
import server/backend { After, Staff, Tx }
import ./account
import ./account { UserName }
import ./account_mail
import ./districts
import ./history
import ./notices
import ./people
import ./roles { Role }
import ./state { database, NamedOfficer, State }

pub data Candidate { key id: Text, name: Text, email: Text }

// The officers who have no district.
export query available(_: Staff) -> List<Candidate> {
  database.members().list().items.filter_map(member => {
    if member.role >= Role.organizer.rank()
        or member.disabled
        or database.state().posts.has(member.id) {
      return none
    }

    Candidate {
      id: member.id,
      name: account.name_of(database.state(), member.id),
      email: member.name,
    }
  })
}

export mutation appoint(
  staff: Staff,
  edit db: State,
  edit tx: Tx,
  district_id: Text,
  user_id: Text,
) {
  if db.posts.get(user_id) == district_id { return }
  give_post(edit db, edit tx, district_id, user_id)
  people.renew_invitation(staff, edit tx, user_id)
}

// Invites someone who has no account yet, and appoints them.
export mutation invite(
  _: Staff,
  district_id: Text,
  name: UserName,
  email: Text,
) -> After<NewOfficer, ()> {
  account_mail.check_can_send()
  After(NewOfficer { district_id, name, email })
}

data NewOfficer { district_id: Text, name: UserName, email: Text }

NewOfficer is backend.Change {
  fn save(self, staff: Staff, edit db: State, edit tx: Tx) {
    user_id = people.add_invited(staff, edit db, edit tx, @name, @email)
    give_post(edit db, edit tx, @district_id, user_id)
  }
}

// Mails a new link to an officer who still has no password, which ends their old one.
export mutation invite_again(_: Staff, user_id: Text) -> After<Renewal, ()> {
  account_mail.check_can_send()
  After(Renewal { user_id })
}

data Renewal { user_id: Text }

Renewal is backend.Change {
  fn save(self, staff: Staff, edit db: State, edit tx: Tx) {
    if not db.posts.has(@user_id) or tx.members.get(@user_id)?.invited != true {
      fail calls.invalid("They've chosen a password by now, or are no longer an officer.")
    }

    people.renew_invitation(staff, edit tx, @user_id)
  }
}

// It names the district, so that a screen that's behind can't take them from another.
export mutation dismiss(_: Staff, edit db: State, edit tx: Tx, district_id: Text, user_id: Text) {
  if db.posts.get(user_id) == district_id { end_post(edit db, edit tx, user_id) }
}

fn give_post(edit db: State, edit tx: Tx, district_id: Str, user_id: Str) {
  // Whoever joins is announced once, by their real address, to the officers who were there before.
  claim if succeeds and (old db).posts.row(user_id) is none { notices.tell_password_holders called }
  claim before notices.tell_password_holders(shown, _, id, topic) {
    not notices.tell_password_holders called
      and identical(shown, old db)
      and id == district_id
      and topic is :joined(newcomer)
      and (old db).districts.row(id)?.name == newcomer.district
      and (old tx).members.get(user_id)?.name == newcomer.address
  }

  district = districts.find(db, district_id)
  member =
    tx.members.get(user_id) else fail calls.not_found("That person no longer has an account.")
  if member.role >= Role.organizer.rank() {
    fail calls.invalid("An organizer can't also answer for a district.")
  }

  name = account.name_of(db, user_id)
  if member.disabled { fail calls.invalid("{name}'s account has been disabled.") }
  if db.posts.get(user_id) is some(current) {
    if current == district_id { return }
    fail calls.invalid("{name} already answers for {districts.find(db, current).name}.")
  }

  newcomer = notices.Newcomer { district: district.name, name, address: member.name }
  notices.tell_password_holders(db, edit tx, district_id, :joined(newcomer))
  db.posts.put(user_id, district_id)
  history.record(edit db, edit tx, district_id, :appointed(NamedOfficer {
    name,
    address: member.name,
  }))

  // Someone who has no password yet gets an invitation instead, since they can't sign in without
  // it.
  if not member.invited and db.standing_of(district_id).needs_answer() {
    notices.tell(edit tx, user_id, district_id, :asked)
  }
}

// Call this while their account is still there.
pub fn end_post(edit db: State, edit tx: Tx, user_id: Str) {
  // They're told exactly if they had a district and a password.
  claim (any notices.tell(_, reader, _, topic) returned _ {
    reader == user_id and topic is :left(_)
  }) == ((old db).posts.row(user_id) is not none and notices.has_password(old tx, user_id))

  claim notices.tell.calls.size <= 1

  district_id = db.posts.get(user_id) else return
  district = district_name(db, user_id) else panic("an officer's district exists")
  member = tx.members.get(user_id) else panic("an officer has an account")
  db.posts.remove(user_id)
  officer = NamedOfficer { name: account.name_of(db, user_id), address: member.name }
  history.record(edit db, edit tx, district_id, :dismissed(officer))
  if not member.invited { notices.tell(edit tx, user_id, district_id, :left(district)) }
}

// Their account ids.
pub fn of_district(db: State, district_id: Str) -> List<Text> {
  db.posts.all_with_key(it => it.district, district_id).keys()
}

pub fn district_name(db: State, user_id: Str) -> Text? {
  Text((try db.districts.get(try db.posts.get(user_id))).name)
}
