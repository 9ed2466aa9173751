// What the page shows of a challenge on several stages.
import test_tabs { BrowserTab, css }
import server/scenarios { wait }
import ./challenge_cards
import ./main { play }
import ./scenes {
  Cast, Producer, add_stage, ann_behind_on_two_stages, cast, challenge_waiting_on_cy,
}

with scenarios, test_tabs

fn heading(tab: BrowserTab) -> List<Text> { tab.texts(css(".challenge hgroup p")) }

const three_stages: List<Text> = [
  "Stage 1 · Mar 9–12, 2027",
  "Stage 2 · Mar 11–15, 2027",
  "Stage 3 · Mar 15, 2027",
]

// ## Making it

fn toggle_day(tab: BrowserTab, stage: Str, day: Str) {
  tab.click("Choose days on {stage}")
  tab.click(css("dialog .tile", text: day))
}

test "it's made on a phone from any of the holds, after seeing each stage with its days" {
  play(() => {
    Cast { ann, .. } = ann_behind_on_two_stages()
    ann.on(2).hold(16, 16)
    ann.also_producing("Day Shift").hold(20, 20)
    from = each(1, 3)
    tab = ann.on(from).open_hold()
    tab.resize(360, 740)
    tab.click("Challenge on several stages")
    for stage in 1..=3 {
      if stage != from { tab.click("Stage {stage}") }
    }

    toggle_day(tab, "Stage 2", "Mar 16 1st")
    expect not tab.overflows_horizontally(css("dialog"))
    tab.click("Challenge on 3 stages")
    expect tab.is_visible("Challenge for 10 days?")
    expect tab.has_text(
      css("dialog.confirm"),
      "Stage 1: Mar 9–12, 2027\nStage 2: Mar 11–15, 2027\nStage 3: Mar 15, 2027\n\nIt's all or none",
    )
    tab.click("Commit and challenge")
    expect tab.count(css("dialog")) == 0 and heading(tab) == three_stages
  })
}

test "a challenge on one stage is the same from its hold and from the dialog, but for the question" {
  play(() => {
    Cast { ann, bo, .. } = cast(stages: 2)
    for it in [bo, ann, ann.on(2)] { it.hold(9, 12) }
    tab = ann.open_hold()
    question: List<Text> = if each(true, false) {
      tab.click("Challenge for 4 days")
      [
        "Challenge for Mar 9–12, 2027?",
        "You can't take this back. If everyone ahead releases or misses the deadline, you're firmly booked for all of these days. If anyone confirms, you're booked for none.",
      ]
    } else {
      tab.click("Challenge on several stages")
      tab.click("Challenge on 1 stage")
      [
        "Challenge for 4 days?",
        "Stage 1: Mar 9–12, 2027 It's all or none, and you can't take it back. If everyone ahead releases or misses the deadline, you're firmly booked for all of these days on every stage. If anyone confirms, you're booked for none.",
      ]
    }

    expect tab.texts(css("dialog.confirm h2, dialog.confirm p")) == question
    tab.click("Commit and challenge")
    expect tab.is_visible("Your challenge is on the clock.")
    expect heading(bo.client.open_tab("/challenges")) == ["Stage 1 · Mar 9–12, 2027"]
  })
}

test "the dialog begins with the selected days, and says why it can't go on" {
  play(() => {
    Cast { ann, bo, cy, .. } = ann_behind_on_two_stages()
    expect not bo.open_hold().is_visible("Challenge on several stages")
    tab = ann.open_hold()
    tab.click("Mar 9 2nd")
    tab.click("Challenge on several stages")
    expect tab.texts(css("dialog li small")) == [
      "Mar 10–12, 2027 · behind on 3 days",
      "Mar 11–15, 2027 · behind on 5 days",
      "Mar 15, 2027 · first in line",
    ]

    tab.click("Stage 1")
    expect tab.is_visible("Choose from one to ten stages.")
    tab.click("Stage 3")
    expect tab.is_visible("Nobody is ahead of you on these days, so you can book them now.")
    tab.click("Stage 1")
    tab.click("Stage 2")
    expect tab.is_enabled("Challenge on 3 stages")

    cy.on(2).book(11, 15)
    wait(3s)
    expect tab.is_visible("Select some days on Stage 2, or leave it out.")
    expect tab.is_disabled("Challenge on 3 stages")
  })
}

test "a refusal leaves the dialog open, so that the day can be left out" {
  play(() => {
    Cast { ann, .. } = ann_behind_on_two_stages()
    ann.on(3).hold(3, 3)
    tab = ann.open_hold()
    tab.click("Challenge on several stages")
    tab.click("Stage 3")
    tab.click("Challenge on 2 stages")
    tab.click("Commit and challenge")
    expect tab.has_text(css("body"), "You can't challenge for Mar 3, 2027 on Stage 3.")
    toggle_day(tab, "Stage 3", "Mar 3 1st")
    tab.click("Challenge on 2 stages")
    tab.click("Commit and challenge")
    expect heading(tab) == [three_stages[0], three_stages[2]]
  })
}

test "ten stages can be chosen, but not eleven" {
  play(() => {
    Cast { manager, ann, .. } = ann_behind_on_two_stages()
    for number in 4..=11 {
      Producer { ..ann, stage_id: add_stage(manager, "Stage {number}") }.hold(9, 9)
    }

    tab = ann.open_hold()
    tab.click("Challenge on several stages")
    for number in 2..=11 { tab.click("Stage {number}") }
    expect tab.is_disabled("Challenge on 11 stages")
    tab.click("Stage 11")
    tab.click("Challenge on 10 stages")
    tab.click("Commit and challenge")
    expect manager.send(Server.challenge_cards.open()).map(it => it.stages.size) == [10]
  })
}

// ## Following it, and answering it

test "the challenger sees every stage and which are waiting, and the others only their own" {
  play(() => {
    everyone = ann_behind_on_two_stages()
    Cast { ann, bo, .. } = everyone
    id = ann.challenge_for(everyone.anns_ten_days())
    anns = ann.on(3).open_hold()
    expect heading(anns) == three_stages and anns.is_visible("Still waiting on Stage 1 and Stage 2")

    bos = bo.client.open_tab("/challenges")
    expect heading(bos) == ["Stage 1 · Mar 9–12, 2027"]
    bo.give_way(id)
    wait(3s)
    expect anns.texts(css(".challenge .status")) == ["Still waiting on Stage 2"]
    for rest in ["Stage 2", "Stage 3", "Night Train"] {
      expect not bos.received_text().contains(rest)
    }

    anns.visit("/activity")
    expect anns.texts(css("li:nth-child(2) small"))
      == three_stages.map(line => "Night Train on {line}")
  })
}

test "the manager sees one challenge and who owes which days, and calls it all off" {
  play(() => {
    (Cast { manager, cy, .. }, _) = challenge_waiting_on_cy()
    office = manager.open_tab("/challenges")
    expect office.count(css(".challenge")) == 1 and heading(office) == three_stages
    expect office.texts(css(".challenge li > *"))
      == ["Red Harvest", "Released", "Moonfall", "Yet to answer for Mar 11–15, 2027 on Stage 2"]
    expect office.attribute("Moonfall", "href") == "/holds/{cy.production_id}/{cy.on(2).stage_id}"
    office.click("Call off")
    office.click("Call it off")
    expect office.texts(css(".ended small")) == three_stages
    expect office.texts(css(".ended .badge")) == ["Called off by the studio"]
  })
}

// Bo is first and Ann is second on March 9, on Stages 1 and 2, and she has challenged for both.
fn asked_on_both() -> Cast {
  everyone = cast(stages: 3)
  for it in everyone.bo.on_each([1, 2]) + everyone.ann.on_each([1, 2]) { it.hold(9, 9) }
  _ = everyone.ann.challenge_for(everyone.ann.on_each([1, 2]).map(it => it.days(9, 9)))
  everyone
}

test "an answer on one stage's page says first that it covers both" {
  play(() => {
    Cast { ann, bo, .. } = asked_on_both()
    expect bo.on(3).open_hold().has_text(css(".alert"), "a challenge on Stage 1 and Stage 2.")
    tab = bo.open_hold()
    expect heading(tab) == ["Stage 1 · Mar 9, 2027", "Stage 2 · Mar 9, 2027"]
    (verb, accept, ranks) = each(("Confirm", "Commit", "BB----"), ("Release", "Give way", "---BB-"))
    tab.click("{verb} for Red Harvest")
    expect tab.is_visible("{verb} on 2 stages?")
    expect tab.has_text(
      css("dialog"),
      "all of these days.\nStage 1: Mar 9, 2027\nStage 2: Mar 9, 2027",
    )
    tab.click(accept)
    expect tab.has_text(css(".toast"), "Mar 9, 2027 on Stage 1 and Mar 9, 2027 on Stage 2.")
    expect [bo, ann].flat_map(it => it.ranks_by_stage(9, 9)).join("") == ranks
  })
}

test "once one stage is released from its hold, the card asks only for the other" {
  play(() => {
    Cast { ann, bo, .. } = asked_on_both()
    tab = bo.open_hold()
    tab.click("Release 1 day")
    tab.click("Release")
    expect heading(tab) == ["Stage 2 · Mar 9, 2027"]
    expect ann.ranks_by_stage(9, 9).join("") == "12-"
    tab.click("Release for Red Harvest")
    expect tab.is_visible("Release Mar 9, 2027 on Stage 2?")
    tab.click("Give way")
    expect ann.ranks_by_stage(9, 9).join("") == "BB-"
  })
}

test "someone who would take it over is told that no stage is booked yet" {
  play(() => {
    Cast { ann, bo, cy, .. } = cast(stages: 3)
    for it in ann.on_each([2, 3]) + bo.on_each([1, 2]) + cy.on_each([1, 2, 3]) { it.hold(9, 9) }
    _ = cy.challenge_for(cy.on_each([1, 2, 3]).map(it => it.days(9, 9)))
    tab = bo.open_hold()
    tab.click("Confirm for Red Harvest")
    expect tab.has_text(css("dialog"), "on all of these stages, and none is booked yet")
    tab.click("Commit")
    expect tab.is_visible("Still waiting on Stage 2")
    expect heading(ann.client.open_tab("/challenges")) == ["Stage 2 · Mar 9, 2027"]
  })
}
