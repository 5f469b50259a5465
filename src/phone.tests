// What has to fit on a phone's screen.
import test_tabs { css, open_tab }
import server/scenarios
import ./helpers { agreed_town, planned_town, spreadsheet_rows }
import ./main { play }

with scenarios, test_tabs

test "a length and its times never break in the middle of the times" {
  play(() => {
    (town, hal, _) = agreed_town()
    town.change_plan(race => { race.course[1].length = 4.4 })
    (tab, hours) = (hal.open_tab("/"), css(".growth .one-line"))
    for width in [320, 360, 390, 430] {
      tab.resize(width, 800)
      expect tab.texts(hours) == ["09:06–09:52", "09:06–09:54"]
      expect tab.bounding_boxes(hours).all(it => it.height <= 20.0)
    }
  })
}

test "the schedule has its Spreadsheet button" {
  play(() => {
    _ = agreed_town()
    tab = open_tab("/")
    tab.resize(360, 800)
    expect spreadsheet_rows(tab).any(row => row.contains("Quay"))
  })
}

test "a segment's fields are wide enough to use, and take only three lines" {
  play(() => {
    tab = planned_town().olga.open_tab("/plan")
    tab.resize(360, 800)
    expect not tab.overflows_horizontally(css("main"))
    boxes = ["Street 1", "Length 1", "District 1", "Set-up 1", "Clearing 1"].map(
      field => tab.bounding_box(field)
    )
    expect boxes[0].width > 200.0 and boxes[2].width > 100.0 and boxes.all(it => it.width >= 48.0)
    expect boxes[1].y == boxes[2].y and boxes[3].y == boxes[4].y
  })
}
