// The mail that tells people to come and look, or that a district's officers or name have changed.
// A reason or a message never leaves the server.
import error
import json { Json }
import smtp
import server/backend { Tx }
import server/jobs
import server/mail
import server/members { Member }
import server/password_reset
import ../share/consent_spec { is_asked_about }
import ./mail_settings
import ./officers
import ./roles { Role }
import ./state { database, State }

pub type Topic =
  | asked
  | objected
  | message
  | joined(Newcomer)
  | left(district: Text)
  | renamed(Renaming)

// These carry their own names, since the organizers could delete the invitation, or rename or
// delete the district, while the mail waits.
pub data Newcomer { district: Text, name: Text, address: Text }
pub data Renaming { was: Text, now: Text }

data Notice { user_id: Text, district_id: Text, topic: Topic }

Notice is Json { is_saved = true }

data Notices {}

Notices is jobs.Queue {
  name = "notices"
  Value = Notice
}

// A district is only asked once, so that mail is never given up. It's tried until it's sent or is
// no longer news, which is when the race is over at the latest.
data Requests {}

Requests is jobs.Queue {
  name = "requests"
  Value = Notice
}

pub fn tell(edit tx: Tx, user_id: Str, district_id: Str, topic: Topic) {
  notice = Notice { user_id, district_id, topic }
  if topic is :asked {
    Requests {}.add(edit tx, user_id, notice)
  } else {
    Notices {}.add(edit tx, user_id, notice)
  }
}

pub fn tell_officers(db: State, edit tx: Tx, district_id: Str, topic: Topic) {
  for id in officers.of_district(db, district_id) { tell(edit tx, id, district_id, topic) }
}

// Each officer of these districts gets one mail, and nobody else gets any.
pub fn ask_officers(db: State, edit tx: Tx, district_ids: [Text]) {
  claim before tell(_, user_id, id, topic) {
    topic is :asked and db.posts.row(user_id) == id and district_ids.has(id)
  }

  claim before tell(_, user_id, _, _) { not tell(user_id: user_id) called }
  claim every user_id: Text {
    if db.posts.row(user_id) is some(id) and district_ids.has(id) {
      tell(user_id: user_id, district_id: id, topic: :asked) called
    }
  }

  for user_id in db.posts.all().keys() {
    if db.posts.get(user_id) is some(id) and district_ids.has(id) {
      tell(edit tx, user_id, id, :asked)
    }
  }
}

// Nobody without a password is told, since they haven't shown that the address is theirs.
pub spec fn has_password(tx: Tx, user_id: Str) -> Bool {
  tx.members.get(user_id) is some(member) and not member.invited
}

// Each of the district's officers who has a password gets one mail, and nobody else gets any.
pub fn tell_password_holders(db: State, edit tx: Tx, district_id: Str, news: Topic) {
  claim before tell(_, user_id, id, topic) {
    topic == news
      and id == district_id
      and db.posts.row(user_id) == id
      and has_password(old tx, user_id)
  }

  claim before tell(_, user_id, _, _) { not tell(user_id: user_id) called }
  claim every user_id: Text {
    if db.posts.row(user_id) == district_id and has_password(old tx, user_id) {
      tell(user_id: user_id) called
    }
  }

  for user_id in db.posts.all().keys() {
    if db.posts.get(user_id) == district_id and tx.members.get(user_id)?.invited == false {
      tell(edit tx, user_id, district_id, news)
    }
  }
}

pub fn tell_organizers(edit tx: Tx, district_id: Str, topic: Topic) {
  organizers = tx.members.list().items.filter(member => member.role >= Role.organizer.rank())
  for member in organizers { tell(edit tx, member.id, district_id, topic) }
}

// These send until the server stops. account_mail logs what's wrong with the settings.
pub fn send_notices() {
  (mailer, site_url) = (mail_settings.mailer(), mail_settings.site_url()) catch _ { return }
  Notices {}.run_calls(database, :one_peer, job => _ = send(mailer, site_url, job.value))
}

pub fn send_requests() {
  (mailer, site_url) = (mail_settings.mailer(), mail_settings.site_url()) catch _ { return }
  options = jobs.Options { give_up: :not_ever }
  Requests {}.run(
    database,
    :one_peer,
    job => send(mailer, site_url, job.value),
    invite_if_needed,
    options: options,
  )
}

// An officer who has no password can't answer without a new invitation. It waits for the request to
// go out, since an invitation that was queued during an outage could expire or be given up.
fn invite_if_needed(edit _db: State, edit tx: Tx, request: Notice, was_sent: Bool) {
  claim (password_reset.queue_code called)
    == (was_sent and (old tx).members.get(request.user_id)?.invited == true)
  claim before password_reset.queue_code(_, id, _) { id == request.user_id }

  if was_sent and tx.members.get(request.user_id)?.invited == true {
    password_reset.queue_code(edit tx, request.user_id, database)
  }
}

// Returns false if the mail is no longer wanted. If this fails, it's called again later.
fn send(mailer: mail_settings.Mailer, site_url: Href, notice: Notice) -> Bool {
  member = database.members().get(notice.user_id) else return false
  if not is_still_news(database.state(), notice, member, Clock.now()) { return false }
  var text = words(database.state(), notice, site_url) else return false
  if notice.topic is :asked and member.invited {
    text.add(
      "\nYou need a password first. Choose one by the new invitation that follows this mail.\n"
    )
  }

  address =
    smtp.Address.parse_international(member.name) else fail jobs.give_up(error.other("bad address"))

  message = smtp.Mail {
    sender: smtp.Mailbox { name: "", address: mailer.sender },
    to: [smtp.Mailbox { name: "", address }],
    subject: subject(notice.topic),
    text,
  }

  jobs.require_sent(mail.try_send_smtp(mailer.relay, "", message))
  true
}

// A mail can wait for days, and by then they may have answered or left the district, or the race
// may be over. A change of officers or of name is always news, or the organizers could hide it by
// removing its reader.
fn is_still_news(db: State, notice: Notice, member: Member, now: Moment) -> Bool {
  spec role = member.role
  spec may_read =
    role >= Role.organizer.rank() or db.posts.row(notice.user_id) == notice.district_id
  spec may_answer =
    role < Role.organizer.rank() and db.posts.row(notice.user_id) == notice.district_id
  spec is_asked = not db.is_over(now)
    and is_asked_about(db.closures_of(notice.district_id), db.consent_of(notice.district_id))
  claim result == match notice.topic {
    :asked => not member.disabled and may_answer and is_asked
    :objected | :message => not member.disabled and may_read
    :joined(_) | :left(_) | :renamed(_) => true
  }

  if notice.topic is :joined(_) | :left(_) | :renamed(_) { return true }
  if member.disabled { return false }
  if member.role >= Role.organizer.rank() { return notice.topic is not :asked }
  id = notice.district_id
  if db.posts.get(notice.user_id) != id { return false }
  notice.topic is not :asked or (db.standing_of(id).needs_answer() and not db.is_over(now))
}

table subject(topic: Topic) -> Str {
  :asked      => "Road closures need your answer"
  :objected   => "A district has objected"
  :message    => "A message about the road closures"
  :joined(_)  => "Your district has a new officer"
  :left(_)    => "You no longer answer for your district"
  :renamed(_) => "Your district has a new name"
}

// It's none if the mail is about the closures of a district that has been removed.
fn words(db: State, notice: Notice, site_url: Href) -> Text? {
  district = db.districts.get(notice.district_id)?.name
  opening: Text = match notice.topic {
    :asked => "The marathon needs closures that {try district} hasn't accepted. Please accept them, or say why not:"
    :objected => "{try district} has objected to its closures. Its reason is here:"
    :message => "There's a new message about the closures in {try district}:"
    :joined(it) => "{it.district} has a new officer, who can answer for it: {it.address}, under the name {it.name}."
    :renamed(it) => "Your district, {it.was}, has been renamed to {it.now}."
    :left(name) => return "You no longer answer for {name}.\n\nIf you didn't expect that, ask the marathon's organizers.\n"
  }

  link: Href = "{site_url}/districts/{notice.district_id}"
  "{opening}\n\n{link}\n"
}
