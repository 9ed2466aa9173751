import test_tabs { css }
import server/scenarios { wait }
import ./challenges
import ./main { play }
import ./scenes { Cast, Producer, add_stage, cast, lined_up, producing }

with scenarios

test "My holds has each stage's days from today on, soonest first" with test_tabs {
  play(() => {
    Cast { manager, ann, bo, .. } = cast()
    bo.hold(9, 12)
    ann.hold(8, 9)
    elsewhere = Producer { ..ann, stage_id: add_stage(manager, "Stage 2") }
    elsewhere.hold(1, 4)
    elsewhere.book(4, 4)
    wait(24h)

    tab = ann.client.open_tab("/holds")
    expect tab.texts(css(".holding h3")) == ["Stage 2", "Stage 1"]
    expect tab.texts(css(".holding p")) == ["2 held · 1 booked", "2 held · 0 booked"]
    expect tab.texts(css(".tile"))
      == ["Mar 2 1st", "Mar 3 1st", "Mar 4 Booked", "Mar 8 1st", "Mar 9 2nd"]
  })
}

test "a producer books the days on which they're first, and releases some others" with test_tabs {
  play(() => {
    Cast { ann, bo, cy, .. } = cast()
    ann.hold(10, 13)
    bo.hold(8, 13)
    cy.hold(8, 13)
    tab = bo.open_hold()
    expect tab.has_text(css("aside"), "Someone is ahead of you on 4 days.")
    tab.click("Only 1st")
    tab.click("Book 2 days")
    tab.click("Book")
    tab.click("Select all")
    tab.click("Mar 10 2nd")
    tab.click("Release 3 days")
    expect tab.is_visible("Release Mar 11–13, 2027?")
    tab.click("Release")

    expect tab.texts(css(".tile")) == ["Mar 8 Booked", "Mar 9 Booked", "Mar 10 2nd"]
    expect cy.ranks(8, 13) == "--3222"
  })
}

test "a screen that's out of date can't book days that have been released" with test_tabs {
  play(() => {
    Cast { ann, bo, .. } = cast()
    ann.hold(8, 9)
    bo.hold(8, 9)
    tab = ann.open_hold()
    tab.click("Book 2 days")
    ann.release(9, 9)
    wait(3s)
    tab.click("Book")
    expect tab.has_text(css("body"), "This production doesn't hold Mar 9, 2027 any more.")
    expect ann.ranks(8, 9) == "1-" and bo.ranks(8, 9) == "21"
  })
}

test "a rival can't open a production's days" {
  play(() => {
    Cast { ann, bo, .. } = cast()
    expect bo.client.send(Server.holdings.one(ann.production_id, ann.stage_id)) fails e
      and e.kind is :not_found
  })
}

test "each production lists only its own days" with test_tabs {
  play(() => {
    Cast { ann, .. } = cast()
    ann.hold(8, 8)
    producing(ann.client, "Low Tide", ann.stage_id).hold(8, 9)
    expect ann.client.open_tab("/holds").texts(css("main h2, .tile"))
      == ["Night Train", "Mar 8 1st", "Low Tide", "Mar 8 2nd", "Mar 9 1st"]
  })
}

test "Shift selects a range of days" with test_tabs {
  play(() => {
    Cast { ann, .. } = cast()
    ann.hold(8, 19)
    tab = ann.open_hold()
    tab.click("Clear")
    expect tab.is_visible("No days selected")
    tab.click("Mar 16 1st")
    tab.key_down("shift")
    tab.click("Mar 10 1st")
    expect tab.texts(css("aside hgroup > *")) == ["7 days selected", "Mar 10–16, 2027"]
  })
}

test "days that come back from a challenge don't join the days that were selected" with test_tabs {
  play(() => {
    Cast { manager, cy, .. } = lined_up()
    id = cy.challenge(9, 11)
    tab = cy.open_hold()
    tab.click("Clear")
    tab.click("Mar 13 1st")
    manager.send(Server.challenges.call_off(id))
    wait(3s)
    expect tab.texts(css("aside button")) == ["Book 1 day", "Release 1 day"]
  })
}
