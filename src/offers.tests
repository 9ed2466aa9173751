import test_tabs { css }
import server/scenarios { wait }
import ./main { play }
import ./people { invited }
import ./scenes { Cast, cast }

with scenarios

test "a producer sees the rank that each day would get, and holds those that are free"
    with test_tabs {
  play(() => {
    Cast { ann, bo, cy, .. } = cast()
    ann.hold(9, 11)
    ann.book(11, 11)
    bo.hold(10, 10)
    bo.also_producing("Low Tide").hold(10, 10)
    cy.hold(12, 12)

    tab = cy.client.open_tab("/")
    tab.click("Place a hold")
    tab.type("First day", "2027-03-08")
    tab.type("Last day", "2027-03-15")
    tab.click("Leave out weekends")
    expect tab.texts(css(".tile"))
      == ["Mar 8 1st", "Mar 9 2nd", "Mar 10 Full", "Mar 11 Booked", "Mar 12 Yours", "Mar 15 1st"]
    expect tab.is_visible("That leaves out 3 days that can't take this hold.")
    tab.click("Hold 3 days")
    expect tab.is_visible("Penciled in Mar 8–9, Mar 15, 2027.")
    expect tab.is_visible("Moonfall: 2nd hold, Mar 9, 2027") and tab.count(css(".bar a")) == 4
  })
}

test "a newcomer drags across days, names their production, and holds them" with test_tabs {
  play(() => {
    _ = cast()
    tab = invited("di").open_tab("/")
    tab.drag(css(".slot:nth-child(12)"), css(".slot:nth-child(9)"))
    tab.type("Title", "Low Tide")
    tab.click("Add production")
    wait(1s)
    tab.click("Hold 4 days")
    expect tab.is_visible("Low Tide: 1st hold, Mar 9–12, 2027")
  })
}

test "dates that are backward or past are explained" with test_tabs {
  play(() => {
    tab = cast().ann.client.open_tab("/")
    tab.click("Place a hold")
    tab.type("Last day", "2027-02-27")
    expect tab.is_visible("Choose at least one day, and at most three years.")
    tab.type("First day", "2027-02-26")
    expect tab.is_visible("Feb 26, 2027 has already passed.") and tab.is_disabled("Hold 0 days")
  })
}

test "a hold is placed with no error, whatever the network loses" with test_tabs {
  play(() => {
    tab = cast().ann.client.open_tab("/")
    tab.click("Place a hold")
    tab.set_network(each(:lost_request(1), :lost_reply(1), :repeat(5s)))
    tab.click("Hold 1 day")
    wait(20s)
    expect tab.is_visible("Night Train: 1st hold, Mar 1, 2027")
    expect tab.count(css(".bar")) == 1 and not tab.has_text(css("body"), "already holds")
  })
}
