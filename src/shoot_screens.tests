// What the page shows of a challenge on several stages.
import test_tabs { BrowserTab, css }
import server/scenarios { wait }
import ./challenge_cards
import ./main { play }
import ./scenes { Lot, add_stage, before_the_shoot, lot, producing, the_shoot }

with scenarios, test_tabs

fn heading(tab: BrowserTab) -> List<Text> { tab.texts(css(".challenge hgroup p")) }

const three_stages: List<Text> = [
  "Stage 1 · Mar 9–12, 2027",
  "Stage 2 · Mar 11–15, 2027",
  "Stage 3 · Mar 15, 2027",
]

// ## Making it

fn toggle_day(tab: BrowserTab, stage: Str, day: Str) {
  tab.click("Choose days on {stage}")
  tab.click(css("dialog .tile", text: day))
}

test "it's made on a phone from any of the holds, after seeing each stage with its days" {
  play(() => {
    Lot { ann, .. } = before_the_shoot()
    ann[1].hold(16, 16)
    producing(ann[0].client, "Day Shift", ann[0].stage_id).hold(20, 20)
    from = each(0, 2)
    tab = ann[from].open_hold()
    tab.resize(360, 740)
    tab.click("Challenge on several stages")
    for stage in 0..3 {
      if stage != from { tab.click("Stage {stage + 1}") }
    }

    toggle_day(tab, "Stage 2", "Mar 16 1st")
    expect not tab.overflows_horizontally(css("dialog"))
    tab.click("Challenge on 3 stages")
    expect tab.is_visible("Challenge for 10 days?")
    expect tab.has_text(
      css("dialog.confirm"),
      "Stage 1: Mar 9–12, 2027\nStage 2: Mar 11–15, 2027\nStage 3: Mar 15, 2027\n\nIt's all or none",
    )
    tab.click("Commit and challenge")
    expect tab.count(css("dialog")) == 0 and heading(tab) == three_stages
  })
}

test "the dialog begins with the selected days, and says why it can't go on" {
  play(() => {
    Lot { ann, bo, cy, .. } = before_the_shoot()
    expect not bo[0].open_hold().is_visible("Challenge on several stages")
    tab = ann[0].open_hold()
    tab.click("Mar 9 2nd")
    tab.click("Challenge on several stages")
    expect tab.texts(css("dialog li small")) == [
      "Mar 10–12, 2027 · behind on 3 days",
      "Mar 11–15, 2027 · behind on 5 days",
      "Mar 15, 2027 · first in line",
    ]

    tab.click("Stage 1")
    expect tab.is_visible("Choose from one to ten stages.")
    tab.click("Stage 3")
    expect tab.is_visible("Nobody is ahead of you on these days, so you can book them now.")
    tab.click("Stage 1")
    tab.click("Stage 2")
    expect tab.is_enabled("Challenge on 3 stages")

    cy[1].book(11, 15)
    wait(3s)
    expect tab.is_visible("Select some days on Stage 2, or leave it out.")
    expect tab.is_disabled("Challenge on 3 stages")
  })
}

test "a refusal leaves the dialog open, so that the day can be left out" {
  play(() => {
    Lot { ann, .. } = before_the_shoot()
    ann[2].hold(3, 3)
    tab = ann[0].open_hold()
    tab.click("Challenge on several stages")
    tab.click("Stage 3")
    tab.click("Challenge on 2 stages")
    tab.click("Commit and challenge")
    expect tab.has_text(css("body"), "You can't challenge for Mar 3, 2027 on Stage 3.")
    toggle_day(tab, "Stage 3", "Mar 3 1st")
    tab.click("Challenge on 2 stages")
    tab.click("Commit and challenge")
    expect heading(tab) == [three_stages[0], three_stages[2]]
  })
}

test "ten stages can be chosen, but not eleven" {
  play(() => {
    Lot { manager, ann, .. } = before_the_shoot()
    for it in ann[0].on_each(List.filled_by(8, i => add_stage(manager, "Stage {i + 4}"))) {
      it.hold(9, 9)
    }

    tab = ann[0].open_hold()
    tab.click("Challenge on several stages")
    for number in 2..=11 { tab.click("Stage {number}") }
    expect tab.is_disabled("Challenge on 11 stages")
    tab.click("Stage 11")
    tab.click("Challenge on 10 stages")
    tab.click("Commit and challenge")
    expect manager.send(Server.challenge_cards.open()).map(it => it.stages.size) == [10]
  })
}

// ## Following it, and answering it

test "the challenger sees every stage and which are waiting, and the others only their own" {
  play(() => {
    everyone = before_the_shoot()
    Lot { ann, bo, .. } = everyone
    id = ann[0].challenge_for(everyone.ten_days())
    anns = ann[2].open_hold()
    expect heading(anns) == three_stages and anns.is_visible("Still waiting on Stage 1 and Stage 2")

    bos = bo[0].client.open_tab("/challenges")
    expect heading(bos) == ["Stage 1 · Mar 9–12, 2027"]
    bo[0].give_way(id)
    wait(3s)
    expect anns.texts(css(".challenge .status")) == ["Still waiting on Stage 2"]
    for rest in ["Stage 2", "Stage 3", "Night Train"] {
      expect not bos.received_text().contains(rest)
    }

    anns.visit("/activity")
    expect anns.texts(css("li:nth-child(2) small"))
      == three_stages.map(line => "Night Train on {line}")
  })
}

test "the manager sees one challenge and who owes which days, and calls it all off" {
  play(() => {
    (Lot { manager, cy, .. }, _) = the_shoot()
    office = manager.open_tab("/challenges")
    expect office.count(css(".challenge")) == 1 and heading(office) == three_stages
    expect office.texts(css(".challenge li > *"))
      == ["Red Harvest", "Released", "Moonfall", "Yet to answer for Mar 11–15, 2027 on Stage 2"]
    expect office.attribute("Moonfall", "href") == "/holds/{cy[1].production_id}/{cy[1].stage_id}"
    office.click("Call off")
    office.click("Call it off")
    expect office.texts(css(".ended small")) == three_stages
    expect office.texts(css(".ended .badge")) == ["Called off by the studio"]
  })
}

// Bo is first and Ann is second on March 9, on Stages 1 and 2, and she has challenged for both.
fn asked_on_both() -> Lot {
  everyone = lot()
  for it in everyone.bo[..2] + everyone.ann[..2] { it.hold(9, 9) }
  _ = everyone.ann[0].challenge_for(everyone.ann[..2].map(it => it.days(9, 9)))
  everyone
}

test "an answer on one stage's page says first that it covers both" {
  play(() => {
    Lot { ann, bo, .. } = asked_on_both()
    expect bo[2].open_hold().has_text(css(".alert"), "a challenge on Stage 1 and Stage 2.")
    tab = bo[0].open_hold()
    expect heading(tab) == ["Stage 1 · Mar 9, 2027", "Stage 2 · Mar 9, 2027"]
    (verb, accept, ranks) = each(("Confirm", "Commit", "BB----"), ("Release", "Give way", "---BB-"))
    tab.click("{verb} for Red Harvest")
    expect tab.is_visible("{verb} on 2 stages?")
    expect tab.has_text(
      css("dialog"),
      "all of these days.\nStage 1: Mar 9, 2027\nStage 2: Mar 9, 2027",
    )
    tab.click(accept)
    expect tab.has_text(css(".toast"), "Mar 9, 2027 on Stage 1 and Mar 9, 2027 on Stage 2.")
    expect (bo + ann).map(it => it.ranks(9, 9)).join("") == ranks
  })
}

test "once one stage is released from its hold, the card asks only for the other" {
  play(() => {
    Lot { ann, bo, .. } = asked_on_both()
    tab = bo[0].open_hold()
    tab.click("Release 1 day")
    tab.click("Release")
    expect heading(tab) == ["Stage 2 · Mar 9, 2027"]
    expect ann.map(it => it.ranks(9, 9)).join("") == "12-"
    tab.click("Release for Red Harvest")
    expect tab.is_visible("Release Mar 9, 2027 on Stage 2?")
    tab.click("Give way")
    expect ann.map(it => it.ranks(9, 9)).join("") == "BB-"
  })
}

test "someone who would take it over is told that no stage is booked yet" {
  play(() => {
    Lot { ann, bo, cy, .. } = lot()
    for it in ann[1..] + bo[..2] + cy { it.hold(9, 9) }
    _ = cy[0].challenge_for(cy.map(it => it.days(9, 9)))
    tab = bo[0].open_hold()
    tab.click("Confirm for Red Harvest")
    expect tab.has_text(css("dialog"), "on all of these stages, and none is booked yet")
    tab.click("Commit")
    expect tab.is_visible("Still waiting on Stage 2")
    expect heading(ann[0].client.open_tab("/challenges")) == ["Stage 2 · Mar 9, 2027"]
  })
}
