// The organizers' list of districts.
import ../../src/districts
import ./layout { Shell }

view DistrictsScreen() at "/districts" in Shell {
  live all = await Server.districts.list()

  <title>"Districts"</title>
  <h1>"Districts"</h1>
  <ul class="list">
    for district in @all { <li class="district-name">{district.name}</li> }
  </ul>
  <NewDistrictForm/>
}

view NewDistrictForm() {
  <form
    class="row short-form"
    on.submit={
      _ = await Server.districts.add(form)
      form.reset()
    }
  >
    <div><input name="name" aria-label="New district" placeholder="New district" required/></div>
    <button>"Add district"</button>
  </form>
}
