// Makes random changes to who the officers are, by every route that can, and to their districts'
// names. It compares the mail and the histories with a plain model.
import calls { Edit }
import server/scenarios { checkpoint, set_peer, wait }
import ./account { choose_password, signed_in }
import ./districts
import ./helpers { bring_mail_back, planned_town, Town }
import ./history
import ./main { play }
import ./officers
import ./people { id_of, invited }

// Ann and Bo begin as Harbor's officers, and Cy has no account.
type Person = ann | bo | cy

table Place | title: Str {
  harbor    | "Harbor"
  old_town  | "Old Town"
}

type Step =
  | invite(Person, Place)
  | choose_password(Person)
  | appoint(Person, Place)
  | dismiss(Person)
  | set_disabled(Person, Bool)
  | set_promoted(Person, Bool)
  | withdraw(Person)
  | write(Person)
  | rename(Place, Bool)  // To its own name, or to that with "New" before it.

type Steps = List<Step> where it.size <= 16

data Account { has_password: Bool = false, is_disabled: Bool = false, is_promoted: Bool = false }

data Model {
  accounts: Map<Person, Account> = Map(),
  posts: Map<Person, Place> = Map(),
  is_new: Map<Place, Bool> = Map(),
  named: List<(Person, Place)> = [],  // One for each entry that names an officer.
  mails: List<(Person, Text)> = [],   // Each one's reader, and what it has to say.
}

fn address(person: Person) -> Text { "{person.name}@example.com" }

fn Model.title(self, place: Place) -> Text {
  if @is_new.get(place) == true { "New {place.title}" } else { place.title }
}

fn joined_words(newcomer: Person, title: Str) -> Text {
  "{title} has a new officer, who can answer for it: {address(newcomer)}, under the name {newcomer.name}."
}

fn left_words(title: Str) -> Text { "You no longer answer for {title}." }

fn Model.tell_officers(edit self, place: Place, words: Str) {
  for person in Person.all {
    if @posts.get(person) == place and @accounts.get(person)?.has_password == true {
      @mails.push((person, words))
    }
  }
}

fn Model.join(edit self, person: Person, place: Place) {
  @tell_officers(place, joined_words(person, @title(place)))
  @posts[person] = place
  @named.push((person, place))
}

fn Model.leave(edit self, person: Person) {
  place = @posts.swap_remove(person) else return
  @named.push((person, place))
  if @accounts.get(person)?.has_password == true {
    @mails.push((person, left_words(@title(place))))
  }
}

fn district_id(town: Town, place: Place) -> Text {
  if place is :harbor { town.harbor } else { town.old_town }
}

fn Model.rename(edit self, town: Town, place: Place, is_new: Bool) {
  was = @title(place)
  @is_new[place] = is_new
  now = @title(place)
  _ = town.olga.send(Server.districts.rename(district_id(town, place), Edit.of(was, now)))
  if now != was {
    @tell_officers(place, "Your district, {was}, has been renamed to {now}.")
  }
}

// Takes the step on the server and in the model, unless it makes no sense now.
fn Model.take_step(edit self, town: Town, step: Step) {
  office = town.olga
  if step is :invite(person, place) and not @accounts.has(person) {
    office.send(Server.officers.invite(district_id(town, place), person.name, address(person)))
    @accounts[person] = Account {}
    @join(person, place)
    return
  }

  person = match step {
    :rename(place, is_new) => return @rename(town, place, is_new)
    :invite(it, _) | :appoint(it, _) | :set_disabled(it, _) | :set_promoted(it, _) => it
    :choose_password(it) | :dismiss(it) | :withdraw(it) | :write(it) => it
  }

  var account = copy @accounts.get(person) else return
  (id, post) = (id_of(office, person.name), copy @posts.get(person))
  is_officer = not account.is_disabled and not account.is_promoted
  match step {
    :choose_password(_) if is_officer and not account.has_password => {
      since = checkpoint()
      office.send(Server.people.invite(person.name, address(person), :officer))
      choose_password(person.name, since)
      account.has_password = true
    }
    :invite(_, place) | :appoint(_, place) if is_officer and (post else place) == place => {
      office.send(
        if step is :invite(_, _) and not account.has_password {
          Server.officers.invite(district_id(town, place), person.name, address(person))
        } else {
          Server.officers.appoint(district_id(town, place), id)
        }
      )

      if post is none { @join(person, place) }
    }
    :dismiss(_) => {
      office.send(Server.officers.dismiss(district_id(town, post else :harbor), id))
      @leave(person)
    }
    :set_disabled(_, is_disabled) => {
      office.send(Server.people.set_disabled(id, is_disabled))
      account.is_disabled = is_disabled
      if is_disabled { @leave(person) }
    }
    :set_promoted(_, is_promoted) => {
      office.send(Server.people.set_role(id, if is_promoted { :organizer } else { :officer }))
      account.is_promoted = is_promoted
      if is_promoted { @leave(person) }
    }
    :withdraw(_) if not account.has_password => {
      office.send(Server.people.withdraw(id))
      @leave(person)
      _ = @accounts.swap_remove(person)
      return
    }
    :write(_) if account.has_password and post is some(place) => {
      signed_in(person.name).send(Server.history.write(district_id(town, place), "Hello"))
      @named.push((person, place))
    }
    else => {}
  }

  @accounts[person] = account
}

// If the mail is held, it all goes out at the end, whatever has become of its readers.
fn staff(steps: [Step], is_mail_held: Bool) {
  town = Town { ..planned_town(), olga: signed_in("admin") }
  var model = Model {}
  for person in [Person.ann, :bo] {
    _ = invited(person.name)
    model.accounts[person] = Account { has_password: true }
  }

  var since = checkpoint()
  if is_mail_held { set_peer("smtp", :down) }
  for step in [Step.appoint(:ann, :harbor), :appoint(:bo, :harbor)] + steps {
    if is_mail_held and step is :choose_password(_) { continue }
    model.take_step(town, step)
    wait(5s)
  }

  if is_mail_held { since = bring_mail_back() }

  for person in Person.all {
    sent = since.outgoing_calls("MAIL {address(person)}")
      .map(call => copy call.body.lines()[0])
      .filter(line => ["new officer", "no longer", "renamed"].any(it => line.contains(it)))
    expected = model.mails.filter(it => it.0 == person).map(it => copy it.1)
    expect sent.map(line => Text(line)).sorted() == expected.sorted()

    for place in Place.all {
      reply = town.olga.post_call(Server.history.of_district(district_id(town, place)))
      expect reply.body.split_text(address(person)).list().size - 1
        == model.named.count(it => it == (person, place))
      expect not reply.contains("admin@") and not reply.contains("olga@")
    }
  }
}

test "officers are mailed, and the history has addresses, just as a plain model says" (
  steps: Steps,
  is_mail_held: Bool,
) with scenarios {
  set_time_limit(3m)
  play(() => staff(steps, is_mail_held))
}

test "the model agrees however an officer leaves, and wherever they go next" with scenarios {
  leaving = each(Step.dismiss(:ann), :set_disabled(:ann, true), :set_promoted(:ann, true))
  steps = [
    Step.invite(:cy, :harbor),
    :write(:ann),
    :rename(:harbor, true),
    leaving,
    :rename(:harbor, false),
    :appoint(:ann, :old_town),
    :withdraw(:cy),
  ]
  play(() => staff(steps, each(false, true)))
}
