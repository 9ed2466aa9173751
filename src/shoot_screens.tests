// What the page shows of a challenge on several stages.
import test_tabs { BrowserTab, css }
import server/scenarios { wait }
import ./main { play }
import ./scenes { Lot, before_the_shoot, lot, the_shoot }

with scenarios, test_tabs

fn heading(tab: BrowserTab) -> List<Text> { tab.texts(css(".challenge hgroup p")) }

const three_stages: List<Text> = [
  "Stage 1 · Mar 9–12, 2027",
  "Stage 2 · Mar 11–15, 2027",
  "Stage 3 · Mar 15, 2027",
]

test "the challenger sees every stage and which are waiting, and the others only their own" {
  play(() => {
    everyone = before_the_shoot()
    Lot { ann, bo, .. } = everyone
    id = ann[0].challenge_for(everyone.ten_days())
    anns = ann[2].open_hold()
    expect heading(anns) == three_stages and anns.is_visible("Still waiting on Stage 1 and Stage 2")

    bos = bo[0].client.open_tab("/challenges")
    expect heading(bos) == ["Stage 1 · Mar 9–12, 2027"]
    bo[0].give_way(id)
    wait(3s)
    expect anns.texts(css(".challenge .status")) == ["Still waiting on Stage 2"]
    for rest in ["Stage 2", "Stage 3", "Night Train"] {
      expect not bos.received_text().contains(rest)
    }

    anns.visit("/activity")
    expect anns.texts(css("li:nth-child(2) small"))
      == three_stages.map(line => "Night Train on {line}")
  })
}

test "the manager sees one challenge and who owes which days, and calls it all off" {
  play(() => {
    (Lot { manager, cy, .. }, _) = the_shoot()
    office = manager.open_tab("/challenges")
    expect office.count(css(".challenge")) == 1 and heading(office) == three_stages
    expect office.texts(css(".challenge li > *"))
      == ["Red Harvest", "Released", "Moonfall", "Yet to answer for Mar 11–15, 2027 on Stage 2"]
    expect office.attribute("Moonfall", "href") == "/holds/{cy[1].production_id}/{cy[1].stage_id}"
    office.click("Call off")
    office.click("Call it off")
    expect office.texts(css(".ended small")) == three_stages
    expect office.texts(css(".ended .badge")) == ["Called off by the studio"]
  })
}

// Bo is first and Ann is second on March 9, on Stages 1 and 2, and she has challenged for both.
fn asked_on_both() -> Lot {
  everyone = lot()
  for it in everyone.bo[..2] + everyone.ann[..2] { it.hold(9, 9) }
  _ = everyone.ann[0].challenge_for(everyone.ann[..2].map(it => it.days(9, 9)))
  everyone
}

test "an answer on one stage's page says first that it covers both" {
  play(() => {
    Lot { ann, bo, .. } = asked_on_both()
    expect bo[2].open_hold().has_text(css(".alert"), "a challenge on Stage 1 and Stage 2.")
    tab = bo[0].open_hold()
    expect heading(tab) == ["Stage 1 · Mar 9, 2027", "Stage 2 · Mar 9, 2027"]
    (verb, accept, ranks) = each(("Confirm", "Commit", "BB----"), ("Release", "Give way", "---BB-"))
    tab.click("{verb} for Red Harvest")
    expect tab.is_visible("{verb} on 2 stages?")
    expect tab.has_text(
      css("dialog"),
      "all of these days.\nStage 1: Mar 9, 2027\nStage 2: Mar 9, 2027",
    )
    tab.click(accept)
    expect tab.has_text(css(".toast"), "Mar 9, 2027 on Stage 1 and Mar 9, 2027 on Stage 2.")
    expect (bo + ann).map(it => it.ranks(9, 9)).join("") == ranks
  })
}

test "once one stage is released from its hold, the card asks only for the other" {
  play(() => {
    Lot { ann, bo, .. } = asked_on_both()
    tab = bo[0].open_hold()
    tab.click("Release 1 day")
    tab.click("Release")
    expect heading(tab) == ["Stage 2 · Mar 9, 2027"]
    expect ann.map(it => it.ranks(9, 9)).join("") == "12-"
    tab.click("Release for Red Harvest")
    expect tab.is_visible("Release Mar 9, 2027 on Stage 2?")
    tab.click("Give way")
    expect ann.map(it => it.ranks(9, 9)).join("") == "BB-"
  })
}

test "someone who would take it over is told that no stage is booked yet" {
  play(() => {
    Lot { ann, bo, cy, .. } = lot()
    for it in ann[1..] + bo[..2] + cy { it.hold(9, 9) }
    _ = cy[0].challenge_for(cy.map(it => it.days(9, 9)))
    tab = bo[0].open_hold()
    tab.click("Confirm for Red Harvest")
    expect tab.has_text(css("dialog"), "on all of these stages, and none is booked yet")
    tab.click("Commit")
    expect tab.is_visible("Still waiting on Stage 2")
    expect heading(ann[0].client.open_tab("/challenges")) == ["Stage 2 · Mar 9, 2027"]
  })
}
