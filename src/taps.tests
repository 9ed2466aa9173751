// The calendar on a touch screen.
import test_tabs { BrowserTab, css, open_blank_tab }
import server/scenarios { wait }
import ./account { sign_in_by_form }
import ./holdings
import ./main { play }
import ./scenes { Cast, cast }

with scenarios, test_tabs

fn anns_touch_screen(width: Int, height: Int) -> BrowserTab {
  tab = open_blank_tab()
  tab.add_touch_screen()
  tab.resize(width, height)
  tab.visit("/")
  sign_in_by_form(tab, "ann", "a-password")
  tab
}

fn slot(stage: Int, day: Int) -> Text {
  css(`[aria-label="Stage ` + "{stage}" + `"] .slot:nth-child(` + "{day})")
}

fn tap_day(tab: BrowserTab, stage: Int, day: Int, x: F64, y: F64) {
  tab.finger_down(slot(stage, day), x, y)
  tab.finger_up()
  wait(1s)
}

test "a tap on a phone opens the form for that day, and presses nothing in it" {
  play(() => {
    Cast { ann, .. } = cast(stages: 3)
    tab = anns_touch_screen(390, 844)
    (stage, day, y) = each((2, 2, 12.0), (2, 6, 12.0), (3, 2, 58.0))
    tap_day(tab, stage, day, 15.0, y)
    expect tab.is_visible("Hold 1 day") and not tab.is_checked("Leave out weekends")
    expect tab.value("Stage") == ann.on(stage).stage_id
    expect tab.value("First day") == "2027-03-0{day}"
    tab.type("Last day", "2027-03-08")
    expect tab.is_visible("Hold {9 - day} days")
    expect ann.client.send(Server.holdings.mine()).is_empty()
  })
}

// Gives all that the form shows and holds, and where its focus is, and then closes it.
fn read_and_close_form(tab: BrowserTab) -> List<Text> {
  expect tab.is_visible("Pencil in dates")
  fields = ["Production", "Stage", "First day", "Last day"]
  found = fields.map(it => Text("{tab.value(it)}, focused: {tab.is_focused(it)}"))
    + tab.texts(css("dialog"))
    + [Text("no weekends: {tab.is_checked("Leave out weekends")}")]
  tab.press("escape")
  found
}

test "wherever a free day is tapped, the form is just as a mouse's click there leaves it" {
  set_time_limit(5m)
  play(() => {
    Cast { ann, .. } = cast(stages: 3)
    (width, height) = each((390, 844), (820, 1180))
    tab = anns_touch_screen(width, height)
    for stage in 1..=3 {
      for day in [1, 4, 6] {
        for y in [12.0, 35.0, 58.0, 81.0] {
          tab.point_at(slot(stage, day), 15.0, y)
          tab.click(slot(stage, day))
          clicked = read_and_close_form(tab)
          tap_day(tab, stage, day, 15.0, y)
          expect read_and_close_form(tab) == clicked
        }
      }
    }

    expect ann.client.send(Server.holdings.mine()).is_empty()
  })
}

test "a swipe scrolls the calendar and opens no form, and nor does a tap on a past day" {
  play(() => {
    _ = cast(stages: 3)
    wait(24h)
    tab = anns_touch_screen(390, 844)
    tap_day(tab, 1, 1, 15.0, 12.0)
    start = tab.bounding_box(slot(1, 6)).x
    tab.finger_down(slot(1, 6), 15.0, 12.0)
    tab.finger_move(slot(1, 3), 15.0, 12.0)
    tab.finger_up()
    wait(1s)
    expect tab.bounding_box(slot(1, 6)).x < start and not tab.is_visible("Pencil in dates")
  })
}

test "a mouse still drags across days, and over a bar, on a touch screen" {
  play(() => {
    cast(stages: 3).ann.hold(3, 4)
    tab = anns_touch_screen(1280, 800)
    tab.point_at(slot(1, 2), 15.0, 20.0)
    tab.pointer_down()
    tab.point_at(slot(1, 4), 15.0, 20.0)
    tab.pointer_up()
    expect [tab.value("First day"), tab.value("Last day")] == ["2027-03-02", "2027-03-04"]
  })
}
