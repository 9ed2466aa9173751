import test_tabs { css }
import server/scenarios { wait }
import ./activity
import ./challenges
import ./holds
import ./inbox { told }
import ./main { play }
import ./scenes { Cast, cast, lined_up }

with scenarios

test "each side is told how a challenge was won" {
  play(() => {
    Cast { ann, bo, cy, .. } = lined_up()
    ann.give_way(cy.challenge(9, 12))
    wait(49h)
    expect told(ann) == "challenged Mar 9–10; released Mar 9–10"
    expect told(bo) == "challenged Mar 10–11; moved_up Mar 10; missed Mar 10–11"
    expect told(cy) == "challenging Mar 9–12; moved_up Mar 9–10; won Mar 9–12"
  })
}

test "each side is told how a challenge was lost" {
  play(() => {
    Cast { ann, bo, cy, .. } = lined_up()
    ann.confirm(cy.challenge(9, 12))
    expect told(ann) == "challenged Mar 9–10; booked Mar 9–10"
    expect told(bo) == "challenged Mar 10–11; bumped Mar 10; let_off Mar 11"
    expect told(cy) == "challenging Mar 9–12; lost Mar 9–12"
  })
}

test "producers are told what a manager has done" {
  play(() => {
    Cast { manager, ann, bo, cy } = lined_up()
    manager.send(Server.challenges.call_off(bo.challenge(10, 10)))
    manager.send(Server.holds.remove(bo.days(11, 11)))
    ann.book(8, 8)
    manager.send(Server.holds.cancel_booking(ann.days(8, 8)))
    expect told(ann) == "challenged Mar 10; let_off Mar 10; booked Mar 8; canceled Mar 8"
    expect told(bo) == "challenging Mar 10; called_off Mar 10; removed Mar 11"
    expect told(cy) == "moved_up Mar 11"
  })
}

test "news is counted until it's marked, and only what was seen is marked" with test_tabs {
  play(() => {
    Cast { ann, bo, cy, .. } = lined_up()
    ann.release(9, 9)
    seen = copy cy.client.send(Server.activity.list(none)).entries[0].id
    bo.book(11, 11)
    tab = cy.client.open_tab("/activity")
    expect tab.texts(css("li strong"))
      == ["Your hold has ended", "You moved up in line", "Hold placed"]
    expect tab.texts(css("li small"))[0] == "Moonfall on Stage 1 · Mar 11, 2027"
    expect tab.texts(css(".count")) == ["2"]

    cy.client.send(Server.activity.mark_read(seen))
    wait(2s)
    expect tab.texts(css(".count")) == ["1"]
    tab.click("Mark all as read")
    expect tab.count(css(".count")) == 0 and not tab.is_visible("New")
  })
}

test "older activity is on the next page" with test_tabs {
  play(() => {
    Cast { ann, .. } = cast()
    for date in 1..=31 { ann.hold(date, date) }
    tab = ann.client.open_tab("/activity")
    tab.click("Older")
    expect tab.texts(css("li small")) == ["Night Train on Stage 1 · Mar 1, 2027"]
  })
}
