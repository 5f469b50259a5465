// A district's history, and the box for adding a message to it.
import icons { Icon }
import router
import time
import widgets/relative_time { RelativeTime }
import ../../share/closures { Closure }
import ../../share/consent { Standing }
import ../../share/wording
import ../../src/history { Event, HistoryPage, ShownEntry }
import ./times { Times }

pub view HistoryList(district_id: Text, page: HistoryPage, is_newest: Bool) {
  <section class="card stack">
    <hgroup>
      <h2>"History"</h2>
      <p>"Only the organizers and this district's officers can read it."</p>
    </hgroup>
    <form
      class="composer"
      on.submit={
        await Server.history.write(district_id, form)
        form.reset()
        if not is_newest { router.push("/districts/{district_id}") }
      }
    >
      <div>
        <textarea
          name="message"
          aria-label="Message"
          placeholder="Ask a question, or reply"
          rows="1"
          required
        ></textarea>
      </div>
      <button>"Send"</button>
    </form>
    if not is_newest {
      <a href="/districts/{district_id}">"Newest entries"</a>
    } else if page.entries.is_empty() {
      <p class="muted">"Nothing has happened here yet."</p>
    }
    <ol class="history">
      for entry in page.entries { <HistoryEntry entry={entry}/> }
    </ol>
    if page.older is some(id) {
      <a href="/districts/{district_id}?before={id}">"Older entries"</a>
    }
  </section>
}

view HistoryEntry(entry: ShownEntry) {
  <li>
    match entry.event {
      :accepted(_) => <Icon name={icons.circle_check} class="success"/>
      :objected(_) => <Icon name={icons.circle_x} class="danger"/>
      :replanned(_) => <Icon name={icons.route}/>
      :appointed(_) | :dismissed(_) => <Icon name={icons.user}/>
      :renamed(_) => <Icon name={icons.pencil}/>
      :wrote(_) => <Icon name={icons.message_square}/>
    }
    <div>
      <p class="summary">
        <strong><bdi>{entry.author}</bdi></strong><Address address={entry.author_address}/>
        <Summary event={entry.event}/>
      </p>
      match entry.event {
        :accepted(shown) => <ClosureDetails shown={shown} race_day={entry.race_day}/>
        :objected(objection) => {
          <blockquote class="written">{objection.reason}</blockquote>
          <ClosureDetails shown={objection.closures} race_day={entry.race_day}/>
        }
        :wrote(message) => <blockquote class="written">{message}</blockquote>
        else => {}
      }
    </div>
    <small class="muted"><RelativeTime at={entry.at} is_past={true}/></small>
  </li>
}

view Summary(event: Event) {
  " "
  match event {
    :accepted(shown) => "accepted {shown.size.with_noun("closure", "closures")}."
    :objected(objection) if objection.took_back => "objected, and took back what was accepted."
    :objected(_) => "objected."
    :replanned(standing) => "changed the plan. {effect(standing)}"
    :appointed(officer) | :dismissed(officer) => {
      if event is :appointed(_) { "appointed " } else { "removed " }
      <bdi>{officer.name}</bdi><Address address={officer.address}/>" as an officer."
    }
    :renamed(old_name) => "renamed the district, which was {old_name}."
    :wrote(_) => "wrote:"
  }
}

// A name can be anything, even another's address. So this has its own style, and the <bdi> around
// the name keeps that from reordering it.
view Address(address: Text?) {
  if address is some(it) { " " <span class="muted">"({it})"</span> }
}

table effect(standing: Standing) -> Str {
  :asked       => "The district is asked to accept its closures."
  :asked_again => "The district is asked again."
  :agreed      => "The closures are within what was accepted."
  :objected    => "The closures are again those that were objected to."
  :off_course  => "The course no longer runs through the district."
}

// A closure that begins before race day is still listed under race day, and says when it begins.
view ClosureDetails(shown: List<Closure>, race_day: time.Date?) {
  first_day = wording.date_of(shown.first()?.closes else return)
  day = max(first_day, race_day else first_day)

  <details>
    <summary>"The times, on {wording.long_date(day)}"</summary>
    <ul>
      for i, (street, hours) in closure_lines(shown, day) key i {
        <li>"{street}, "<Times text={hours}/></li>
      }
    </ul>
  </details>
}

// Each segment of a street has the length of them all.
fn closure_lines(shown: [Closure], day: time.Date) -> List<(Text, Text)> {
  var segments = Map<Text, Int>()
  for closure in shown { segments.get_or_insert(closure.street, 0) += 1 }

  shown.map(closure => {
    hours = wording.times_on(day, closure)
    meters = closure.street_meters else return (copy closure.street, hours)
    in_all = if segments.get(closure.street) == 1 { "" } else { " in all" }
    ("{closure.street} ({wording.kilometers(meters)} km{in_all})", hours)
  })
}

test "an answer that was saved with no lengths is listed with its times alone" {
  old_quay = Closure { street: "Quay", closes: 546, reopens: 592 }
  expect closure_lines([old_quay], wording.date_of(546)) == [("Quay", "09:06–09:52")]
}
