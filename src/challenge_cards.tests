import test_tabs { css, role }
import server/scenarios { becomes_true, wait }
import ./main { play }
import ./scenes { Cast, cast, lined_up }
import ./challenges

with scenarios

test "a challenge is made and won through the page, as each side follows it" with test_tabs {
  play(() => {
    Cast { manager, ann, bo, cy } = lined_up()
    (cys, anns) = (cy.open_hold(), ann.client.open_tab("/"))
    cys.click("Mar 13 1st")
    cys.click("Challenge for 4 days")
    cys.click("Commit and challenge")
    expect cys.is_visible("Waiting for 2 of 2 productions ahead of you.")

    wait(5s)
    expect anns.has_text(css(".alert"), "You have 47 h 59 min to answer a challenge on Stage 1.")
    anns.click("Answer")
    expect anns.texts(css(".challenge hgroup p")) == ["Stage 1 · Mar 9–10, 2027"]
    anns.click("Release for Night Train")
    anns.click("Give way")
    expect anns.is_visible("You've released these days, so there's nothing more to do.")
    anns.click("Calendar")
    expect anns.count(css(".alert")) == 0
    expect becomes_true(5s, () => cys.is_visible("Waiting for 1 of 2 productions ahead of you."))

    office = manager.open_tab("/challenges")
    expect office.is_visible("Moonfall is challenging")
    expect office.texts(css(".challenge li > *"))
      == ["Night Train", "Released", "Red Harvest", "Yet to answer for Mar 10–11, 2027"]

    bos = bo.open_hold()
    bos.click("Release for Red Harvest")
    bos.click("Give way")
    wait(3s)
    expect cys.texts(css(".tile b")) == ["Booked", "Booked", "Booked", "Booked", "1st"]
    expect office.texts(css(".ended .badge")) == ["The challenger got the days"]
    expect not anns.received_text().contains("Moonfall")
      and not cys.received_text().contains("Night Train")
  })
}

test "the countdown runs out, and takes the buttons with it" with test_tabs {
  play(() => {
    Cast { ann, cy, .. } = lined_up()
    _ = cy.challenge(9, 12)
    wait(48h - 150s)
    tab = ann.client.open_tab("/challenges")
    expect tab.texts(role(:timer)) == ["2 min"]
    expect tab.texts(css(".slate time"))[0].starts_with("Wed, Mar 3, 2027, 9:00")
    wait(2m)
    expect tab.texts(role(:timer)) == ["under a minute"]
    wait(35s)
    expect not tab.is_visible("Confirm for Night Train")
    expect tab.texts(css(".ended .badge")) == ["The challenger got the days"]
  })
}

test "an answer that's sent in time but arrives late is refused, in words" with test_tabs {
  play(() => {
    Cast { ann, cy, .. } = lined_up()
    _ = cy.challenge(9, 12)
    wait(48h - 10s)
    tab = ann.client.open_tab("/challenges")
    tab.click("Confirm for Night Train")
    tab.set_network(:offline)
    tab.click("Commit")
    wait(15s)
    tab.set_network(:ok)
    expect becomes_true(20s, () => tab.has_text(css("body"), "The deadline has passed"))
    expect ann.ranks(8, 10) == "1--"
  })
}

test "a second hold confirms, and the first then keeps its day by confirming too" with test_tabs {
  play(() => {
    Cast { ann, bo, cy, .. } = lined_up()
    _ = cy.challenge(9, 12)
    bos = bo.client.open_tab("/challenges")
    bos.click("Confirm for Red Harvest")
    expect bos.has_text(css("dialog"), "you'll take over the challenge")
    bos.click("Commit")
    expect bos.is_visible("Waiting for 1 of 1 production ahead of you.")

    anns = ann.client.open_tab("/challenges")
    anns.click("Confirm for Night Train")
    expect anns.is_visible("Confirm Mar 10, 2027?")
    anns.click("Commit")
    expect anns.is_visible("You've committed to Mar 10, 2027.")
    expect anns.texts(css(".ended .badge"))
      == ["Someone ahead booked", "Someone ahead took it over"]
    expect [ann.ranks(8, 13), bo.ranks(8, 13), cy.ranks(8, 13)] == ["11B---", "---1--", "-2-211"]
  })
}

test "a manager calls a challenge off, and a bystander never had a card for it" with test_tabs {
  play(() => {
    Cast { manager, bo, cy, .. } = lined_up()
    _ = bo.challenge(10, 11)
    expect cy.client.send(Server.challenge_cards.open()).is_empty()
    expect cy.open_hold().is_disabled("Challenge for 5 days")
    tab = manager.open_tab("/challenges")
    tab.click("Call off")
    tab.click("Call it off")
    expect tab.texts(css(".ended .badge")) == ["Called off by the studio"]
    expect cy.client.send(Server.challenge_cards.ended()).is_empty()
  })
}

test "a takeover withdraws an open question, and asks again for the days that it needs"
    with test_tabs {
  play(() => {
    Cast { ann, bo, cy, .. } = lined_up()
    id = cy.challenge(9, 12)
    tab = ann.client.open_tab("/challenges")
    tab.click("Confirm for Night Train")
    bo.confirm(id)
    wait(5s)
    expect not tab.is_visible("Commit")
    tab.click("Confirm for Night Train")
    expect tab.is_visible("Confirm Mar 10, 2027?")
  })
}

test "an answer that's on its way counts, though a takeover overtakes it" with test_tabs {
  play(() => {
    Cast { ann, bo, cy, .. } = lined_up()
    id = cy.challenge(9, 12)
    tab = ann.client.open_tab("/challenges")
    tab.click("Confirm for Night Train")
    tab.set_network(:late_request(1s))
    tab.click("Commit")
    bo.confirm(id)
    wait(3s)
    expect ann.ranks(8, 10) == "11B"
    expect tab.texts(css(".ended .badge"))[0] == "Someone ahead booked"
  })
}

test "only the twenty newest challenges that have ended are listed" with test_tabs {
  play(() => {
    Cast { manager, ann, bo, .. } = cast()
    for it in [ann, bo] { it.hold(9, 29) }
    for date in 9..=29 {
      manager.send(Server.challenges.call_off(bo.challenge(date, date)))
    }

    tab = ann.client.open_tab("/challenges")
    expect tab.is_visible("Recently ended")
    expect tab.texts(css(".ended small"))
      == List.filled_by(20, i => Text("Stage 1 · Mar {29 - i}, 2027"))
  })
}
