// What organizers do on a district's screen: choose its officers, rename it and remove it.
import avatar { Avatar }
import calls
import editing { Draft }
import router
import widgets/dialog
import widgets/toasts
import ../../src/districts { NamedDistrict }
import ../../src/officers
import ../../src/overview { DistrictStatus }
import ../../src/people { Person }
import ./layout { Field }

pub view OfficersCard(district: DistrictStatus) {
  // Every officer is sent the overview, so the addresses come from the organizers' own list.
  live everyone = Server.people.list()
  var is_adding = false

  <section class="card stack">
    <h2>"Officers"</h2>
    if district.officers.is_empty() {
      <p class="warning">"Nobody can answer for this district until it has an officer."</p>
    } else {
      <ul class="list">
        for officer in district.officers {
          <li>
            <Avatar name={officer.name}/>
            <div class="officer-details">
              <div class="officer">{officer.name}</div>
              if @everyone?.first_where(it => it.id == officer.id) is some(person) {
                <Account person={person}/>
              }
            </div>
            <button
              class="ghost small"
              aria-label="Remove {officer.name}"
              on.click={await Server.officers.dismiss(district.id, officer.id)}
            >
              "Remove"
            </button>
          </li>
        }
      </ul>
    }
    <button on.click={@is_adding = true}>"Add an officer"</button>
    if @is_adding {
      <AddOfficerDialog district={district} on.close={@is_adding = false}/>
    }
  </section>
}

view Account(person: Person) {
  <small>{person.email}</small>
  if person.is_invited {
    <span class="badge warning">"No password yet"</span>
    <button
      class="small"
      aria-label="Invite {person.email} again"
      on.click={
        await Server.officers.invite_again(person.id)
        toasts.show("A new invitation is on its way.", kind: :success)
      }
    >
      "Invite again"
    </button>
  }
}

view AddOfficerDialog(district: DistrictStatus, on.close) {
  live available = Server.officers.available()

  <dialog.Dialog aria-label="Add an officer" on.close={on.close()}>
    <div class="stack">
      <h2>"Add an officer for {district.name}"</h2>
      for person in @available else [] {
        <div class="row">
          <div>{person.name} " " <small class="muted">{person.email}</small></div>
          <button
            class="end"
            aria-label="Appoint {person.name}"
            on.click={
              await Server.officers.appoint(district.id, person.id)
              on.close()
            }
          >
            "Appoint"
          </button>
        </div>
      }
      <form
        on.submit={
          await Server.officers.invite(district.id, form)
          toasts.show("The invitation is on its way.", kind: :success)
          on.close()
        }
      >
        <p class="muted">"Invite someone new, and we'll mail them a link to choose a password."</p>
        <Field label="Their name" name="name" required autocomplete="off" autofocus/>
        <Field label="Their email" name="email" type="email" required autocomplete="off"/>
        <footer>
          <button class="primary">"Invite"</button>
          <button type="button" on.click={on.close()}>"Cancel"</button>
        </footer>
      </form>
    </div>
  </dialog.Dialog>
}

pub view NameCard(district: NamedDistrict) {
  var draft = Draft.of(district.name)
  live decision = calls.deciding_on(district)

  fn remove() {
    if not await dialog.confirm("Remove {district.name}?", accept: "Remove", is_destructive: true) {
      return
    }

    await Server.districts.remove(@decision.seen)
    router.replace("/districts")
  }

  <form
    class="card"
    edits={edit @draft}
    key={district.id}
    on.submit={await Server.districts.rename(district.id, form)}
  >
    <Field label="District's name" value={edit @draft} required/>
    <footer>
      <button>"Rename"</button>
      <button type="button" class="ghost" on.click={await remove()}>"Remove district"</button>
    </footer>
  </form>
}
