// The calendar on a touch screen.
import test_tabs { BrowserTab, css, open_blank_tab }
import server/scenarios { wait }
import ./account { sign_in_by_form }
import ./holdings
import ./main { play }
import ./scenes { Lot, lot }

with scenarios, test_tabs

fn anns_touch_screen(width: Int, height: Int) -> BrowserTab {
  tab = open_blank_tab()
  tab.add_touch_screen()
  tab.resize(width, height)
  tab.visit("/")
  sign_in_by_form(tab, "ann", "a-password")
  tab
}

fn slot(stage: Int, day: Int) -> Text {
  css(`[aria-label="Stage ` + "{stage}" + `"] .slot:nth-child(` + "{day})")
}

fn tap_day(tab: BrowserTab, stage: Int, day: Int, x: F64, y: F64) {
  tab.finger_down(slot(stage, day), x, y)
  tab.finger_up()
  wait(1s)
}

test "a tap on a phone opens the form for that day, and presses nothing in it" {
  play(() => {
    Lot { ann, .. } = lot()
    tab = anns_touch_screen(390, 844)
    (stage, day, y) = each((2, 2, 12.0), (2, 6, 12.0), (3, 2, 58.0))
    tap_day(tab, stage, day, 15.0, y)
    expect tab.is_visible("Hold 1 day") and not tab.is_checked("Leave out weekends")
    expect tab.value("Stage") == ann[stage - 1].stage_id
    expect tab.value("First day") == "2027-03-0{day}"
    tab.type("Last day", "2027-03-08")
    expect tab.is_visible("Hold {9 - day} days")
    expect ann[0].client.send(Server.holdings.mine()).is_empty()
  })
}
