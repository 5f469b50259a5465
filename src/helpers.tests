// The small race that most scenes use. Its one wave, Everyone, starts at 09:00 on 2027-05-02, at
// paces of 3:00 and 8:00.
//
//     Street      District   Kilometers    Closed
//     High St     Old Town   0 to 2.3      09:00 to 09:19
//     Quay        Harbor     2.3 to 6.4    09:06 to 09:52
//     Mill Lane   Old Town   6.4 to 10     09:19 to 10:20
import calls { Edit, Seen }
import test_tabs { BrowserTab, css, open_tab }
import time
import server/scenarios { checkpoint, Checkpoint, set_peer, TestClient, wait }
import ../share/closures
import ../share/consent { Standing }
import ../share/pace { Pace }
import ../share/plan { Course, Length, Plan, Segment, Street, Timing, Wave, WaveName }
import ./answers { Question, Reason }
import ./districts
import ./history
import ./officers
import ./overview
import ./people { invited }
import ./planning

pub const race_day = time.Date { year: 2027, month: 5, day: 2 }

pub fn segment(street: Street, length: Length, district_id: Str, id: Int = 0) -> Segment {
  Segment { id, street, length, district_id }
}

// The paces are in seconds.
pub fn wave(name: WaveName, start: Str, fastest: Int, slowest: Int, id: Int = 1) -> Wave {
  Wave {
    id,
    name,
    start: time.TimeOfDay.parse(start) else panic("that's a time"),
    fastest: pace(fastest),
    slowest: pace(slowest),
  }
}

pub fn plan_of(course: Course) -> Plan {
  timing = Timing { date: race_day, waves: [wave("Everyone", "09:00", 180, 480, id: 0)] }
  Plan { name: "Bay Marathon", timing, course }
}

// Olga is the organizer, and the other fields are districts' ids.
pub data Town { olga: TestClient, old_town: Text, harbor: Text }

pub fn planned_town() -> Town {
  (olga, _) = invited("olga", :organizer)
  old_town = olga.send(Server.districts.add("Old Town"))
  harbor = olga.send(Server.districts.add("Harbor"))
  race = plan_of([
    segment("High St", 2.3, old_town, id: 1),
    segment("Quay", 4.1, harbor, id: 2),
    segment("Mill Lane", 3.6, old_town, id: 3),
  ])

  _ = olga.send(Server.planning.save(Edit.of(none, some(race))))
  Town { olga, old_town, harbor }
}

pub fn Town.saved_plan(self) -> Plan {
  @olga.send(Server.planning.current()) else panic("it has been saved")
}

pub fn Town.change_plan(self, change: fn(edit Plan)) {
  before = @saved_plan()
  var after = copy before
  change(edit after)
  _ = @olga.send(Server.planning.save(Edit.of(some(before), some(after))))
}

pub fn Town.officer(self, name: Str, district_id: Str) -> TestClient {
  (officer, id) = invited(name)
  @olga.send(Server.officers.appoint(district_id, id))
  officer
}

pub fn pace(seconds: Int) -> Pace { Pace { seconds } }

// What the district's screen would show now.
pub fn Town.question(self, district_id: Str) -> Question {
  districts_now = @olga.send(Server.overview.get()).districts
  district = districts_now.first_where(it => it.id == district_id) else panic("it's listed")
  current = closures.in_district(closures.stretches(@saved_plan()), district_id)
  Question {
    district_id,
    closures: current,
    standing: district.consent.standing(current),
    revision: district.consent.revision,
  }
}

// Old Town's, and then Harbor's.
pub fn Town.standings(self) -> List<Standing> {
  [@question(@old_town).standing, @question(@harbor).standing]
}

pub fn Town.accept(self, officer: TestClient, district_id: Str) {
  officer.send(Server.answers.accept(Seen.of(@question(district_id))))
}

pub fn Town.object(self, officer: TestClient, district_id: Str, reason: Reason) {
  officer.send(Server.answers.object(Seen.of(@question(district_id)), reason))
}

// Appoints Harbor's Hal and Old Town's Otto, who accept the plan as it is. No mail is left waiting.
pub fn Town.agreed(take self) -> (Town, TestClient, TestClient) {
  (hal, otto) = (@officer("hal", @harbor), @officer("otto", @old_town))
  @accept(hal, @harbor)
  @accept(otto, @old_town)
  wait(30s)
  (self, hal, otto)
}

pub fn agreed_town() -> (Town, TestClient, TestClient) { planned_town().agreed() }

pub fn mails_to(name: Str, since: Checkpoint) -> List<Text> {
  wait(30s)
  since.outgoing_calls("MAIL {name}@example.com").map(call => copy call.body)
}

// How many mails Otto has had, and then Hal.
pub fn mail_counts(since: Checkpoint) -> List<Int> {
  [mails_to("otto", since).size, mails_to("hal", since).size]
}

// Ends an outage of the relay, and waits until whatever was held up has been tried again. The
// result is from just before that.
pub fn bring_mail_back() -> Checkpoint {
  since = checkpoint()
  set_peer("smtp", :ok)
  wait(15m)
  since
}

// Old Town's, and then Harbor's.
pub fn Town.histories(self) -> List<history.HistoryPage> {
  [copy @old_town, copy @harbor].map(id => @olga.send(Server.history.of_district(id)))
}

// The Plan screen's times, one for each segment.
pub fn times(tab: BrowserTab) -> List<Text> { tab.texts(css(".times")) }

// These two are for the Plan screen too, which numbers the segments from 1.
pub fn add_segment(tab: BrowserTab, number: Int, street: Str, length: Str) {
  tab.click("Add segment")
  tab.type("Street {number}", street)
  tab.type("Length {number}", length)
}

pub fn move_down(tab: BrowserTab, number: Int) {
  tab.focus("Move segment {number}")
  for key in ["enter", "arrowdown", "enter"] { tab.press(key) }
}

// Opens the schedule in a browser that nobody has signed in to.
pub fn visit() -> BrowserTab { open_tab("/", browser: "visitor") }

// Each street on the schedule, with its times.
pub fn listed(tab: BrowserTab) -> List<Text> {
  (streets, hours) = (tab.texts(css(".street span")), tab.texts(css(".hours")))
  List.filled_by(streets.size, i => "{streets[i]} {hours[i]}")
}

// Downloads the schedule, and leaves out the row of headings.
pub fn spreadsheet_rows(tab: BrowserTab) -> List<Text> {
  tab.click("Spreadsheet")
  newest = tab.downloads().last() else panic("it has been downloaded")
  newest.text().replace(`"`, "").lines()[1..].map(line => Text(line))
}
