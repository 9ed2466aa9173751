import test_tabs
import server/scenarios
import ./account { signed_in }
import ./main { play }

test "today is the date at the studio" {
  var db = state.empty()
  now = time.parse("2027-03-02T03:00:00Z") else never
  expect "{today(db, now)}" == "2027-03-02"
  db.settings.zone_name = "America/Los_Angeles"
  expect "{today(db, now)}" == "2027-03-01"
}

test "a manager sets the house rules, but not to nonsense" with scenarios, test_tabs {
  play(() => {
    manager = signed_in("manager")
    tab = manager.open_tab("/stages")
    tab.type("Time zone", "Europe/London")
    tab.type("Hours to answer a challenge", "0")
    tab.click("Save house rules")
    expect tab.is_visible("Choose from 1 to 168 hours.")
    tab.type("Hours to answer a challenge", "24")
    tab.click("Save house rules")

    saved = manager.send(Server.studio.settings())
    expect saved == HouseRules { zone_name: "Europe/London", answer_hours: 24 }
    nowhere = Edit.of(saved, HouseRules { ..saved, zone_name: "Mars/Olympus" })
    expect manager.send(Server.studio.update(nowhere)) fails e
      and e.message == "Choose a time zone from the list."
  })
}
