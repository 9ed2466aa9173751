import test_tabs { css }
import server/scenarios
import ./account { signed_in }
import ./main { play }
import ./people { invited }
import ./scenes { Cast, cast }

test "a manager lists a stage, corrects it and closes it" with scenarios, test_tabs {
  play(() => {
    tab = signed_in("manager").open_tab("/stages")
    expect tab.is_visible("No stages yet")
    tab.click("Add a stage")
    tab.type("Name", "Stage 1")
    tab.type("Floor area, in sq ft", "1800")
    tab.click("Add")
    tab.click("Edit Stage 1")
    tab.type("Floor area, in sq ft", "18000")
    tab.type("Features", "Water tank")
    tab.click("Save")
    expect tab.texts(css("main li small")) == ["18,000 sq ft · Water tank"]
    tab.click("Close Stage 1")
    expect tab.is_visible("Closed to new holds")
  })
}

test "two stages can't share a name, and a producer can't add one" with scenarios {
  play(() => {
    manager = signed_in("manager")
    _ = manager.send(Server.stages.add(StageDetails { name: "Stage 1", area: 900, features: "" }))
    again = Server.stages.add(StageDetails { name: " stage 1", area: 500, features: "" })
    expect manager.send(again) fails e and e.message == "Another stage already has that name."
    expect invited("ann").send(again) fails e and e.kind is :forbidden
  })
}

test "a stage that's reopened takes the hold that it refused while closed"
    with scenarios, test_tabs {
  play(() => {
    Cast { manager, ann, .. } = cast()
    office = manager.open_tab("/stages")
    office.click("Close Stage 1")
    expect ann.hold(9, 12) fails e and e.message == "Stage 1 is closed to new holds."
    office.click("Reopen Stage 1")
    ann.hold(9, 12)
    expect ann.ranks(9, 12) == "1111"
  })
}
