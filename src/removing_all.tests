// A manager removes all the holds of a production that has fallen through.
import calls { Edit }
import tasks
import test_tabs { BrowserTab, css }
import time { Date }
import server/scenarios { anonymous, checkpoint, wait }
import ../share/wording
import ./calendar
import ./challenges
import ./holds { Choice }
import ./inbox { mail_to, told_by_stage }
import ./ledger
import ./main { play }
import ./people { id_of, invited }
import ./scenes {
  Cast, Producer, add_stage, ann_with_holds_and_a_booking, cast, march, set_disabled,
  ten_days_in_words,
}
import ./studio { HouseRules }
import ./stages

with scenarios

// These are Night Train's ranks on each stage, from March 9 to 20.
const untouched: List<Text> = ["2222--------", "--11111-----", "------1----B"]
const only_booked: List<Text> = ["------------", "------------", "-----------B"]

test "its holds go on every stage, its booking stays, and those behind move up" {
  play(() => {
    everyone = ann_with_holds_and_a_booking()
    expect everyone.ranks_of(everyone.ann) == untouched
    expect everyone.remove_all() == 10
    expect everyone.ranks_of(everyone.ann) == only_booked
    expect everyone.ranks_of(everyone.bo) == ["1111--------", "--11111-----", "------------"]
    expect everyone.ranks_of(everyone.cy) == ["2222--------", "------------", "------------"]
    everyone.cy.on(3).hold(15, 15)
    expect everyone.cy.on(3).ranks(15, 15) == "1"
  })
}

test "each production gets one notice and one mail, with just its own days" {
  play(() => {
    everyone = ann_with_holds_and_a_booking()
    since = checkpoint()
    _ = everyone.remove_all()
    wait(1m)
    expect told_by_stage(everyone.ann, 5) == "removed {ten_days_in_words}"
    expect told_by_stage(everyone.bo, 2) == "moved_up Mar 11–15 on Stage 2"
    expect told_by_stage(everyone.cy, 1) == "moved_up Mar 9–12 on Stage 1"

    expect mail_to("ann", since) == [
      "The studio removed your hold | Stage 1: Mar 9–12, 2027 | Stage 2: Mar 11–15, 2027 | Stage 3: Mar 15, 2027 | You're no longer in line for these days.",
    ]
    for (name, days) in [("bo", "Stage 2: Mar 11–15, 2027"), ("cy", "Stage 1: Mar 9–12, 2027")] {
      expect mail_to(name, since)
        == ["You moved up in line | {days} | A production ahead of you has left."]
    }
  })
}

test "a second request is refused, and the production can hold again at the back" {
  play(() => {
    everyone = ann_with_holds_and_a_booking()
    _ = everyone.remove_all()
    expect everyone.remove_all() fails e and e.message == "This production has no holds to remove."
    expect [
      told_by_stage(everyone.ann, 6),
      told_by_stage(everyone.bo, 3),
      told_by_stage(everyone.cy, 2),
    ] == ["", "", ""]
    everyone.ann.hold(9, 9)
    expect everyone.ann.ranks(9, 10) == "3-"
    expect everyone.manager.send(Server.holds.remove_all("none")) fails e
      and e.message == "There's no such production."
  })
}

test "it works on a closed stage and a disabled producer, whose other production moves up" {
  play(() => {
    everyone = ann_with_holds_and_a_booking()
    Cast { manager, ann, .. } = everyone
    day_shift = ann.on(3).also_producing("Day Shift")
    day_shift.hold(15, 15)
    manager.send(Server.stages.set_closed(ann.on(2).stage_id, true))
    set_disabled(manager, "ann", true)
    since = checkpoint()
    expect everyone.remove_all() == 10
    wait(1m)
    expect everyone.ranks_of(ann) == only_booked
    expect everyone.ranks_of(day_shift) == ["------------", "------------", "------1-----"]
    expect mail_to("ann", since).is_empty()
    expect mail_to("bo", since).size == 1
  })
}

test "days that have passed stay as they were" {
  play(() => {
    everyone = ann_with_holds_and_a_booking()
    wait(24h * 10)
    expect everyone.remove_all() == 8
    expect told_by_stage(everyone.ann, 5)
      == "removed Mar 11–12 on Stage 1, Mar 11–15 on Stage 2 and Mar 15 on Stage 3"
    bars = everyone.manager.send(Server.calendar.weeks(march(9))).rows[0].bars
    expect bars
        .filter(it => it.production?.title == "Night Train")
        .map(it => (it.standing.rank, it.run.first, it.run.last))
      == [(2, march(9), march(10))]
  })
}

test "it goes by the studio's date, and takes a day that's now over three years ahead" {
  play(() => {
    Cast { manager, ann, .. } = cast()
    dates: List<Date> = [march(1), Date.of(2030, 3, 1) else never]
    ann.client.send(Server.holds.place(Choice { ..ann.days(1, 1), dates }))

    // It's February 28 in Honolulu now, and will still be March 1 there in 24 hours.
    was = manager.send(Server.studio.settings())
    moved = HouseRules { ..was, zone_name: "Pacific/Honolulu" }
    _ = manager.send(Server.studio.update(Edit.of(was, moved)))
    wait(each(0h, 24h))
    expect manager.send(Server.holds.remove_all(ann.production_id)) == 2
  })
}

test "its producer, a rival and a visitor are refused" {
  play(() => {
    everyone = ann_with_holds_and_a_booking()
    removing = Server.holds.remove_all(everyone.ann.production_id)
    for it in [everyone.ann, everyone.bo] {
      expect it.client.send(removing) fails e and e.kind is :forbidden
      expect it.client.send(Server.holds.removable(everyone.ann.production_id)) fails e
        and e.kind is :forbidden
    }

    expect anonymous().send(removing) fails e and e.kind is :signed_out
    expect everyone.ranks_of(everyone.ann) == untouched
  })
}

test "a request that's on its way when its sender stops being a manager is refused" {
  play(() => {
    everyone = ann_with_holds_and_a_booking()
    deputy = invited("di", :manager)
    deputy_id = id_of(everyone.manager, "di")
    slow = deputy.with_slow_body(4s)
    replies = tasks.map_index(2, i => {
      if i == 0 {
        return slow.post_call(Server.holds.remove_all(everyone.ann.production_id)).status()
      }

      wait(1s)
      everyone.manager.send(Server.people.set_role(deputy_id, :producer))
      200
    })

    // The store tells a write whose sender has just been demoted to try again.
    expect replies == [503, 200]
    expect Cast { ..everyone, manager: deputy }.remove_all() fails e and e.kind is :forbidden
    expect everyone.ranks_of(everyone.ann) == untouched
  })
}

test "a challenge has to end first, whether the production made it, is ahead or is behind" {
  play(() => {
    everyone = ann_with_holds_and_a_booking()
    Cast { manager, ann, bo, cy } = everyone
    var line: List<Producer> = [bo.on(3), cy.on(3)]
    line.insert(each(0, 1, 2), ann.on(3))
    for it in line { it.hold(18, 18) }
    id = line[1].challenge(18, 18)
    before = [ann, bo, cy].map(it => everyone.ranks_of(it))
    expect everyone.remove_all() fails e
      and e.message == "Mar 18, 2027 on Stage 3 is under a challenge, which has to end first."
    expect [ann, bo, cy].map(it => everyone.ranks_of(it)) == before

    manager.send(Server.challenges.call_off(id))
    expect everyone.remove_all() == 11 and everyone.ranks_of(ann) == only_booked
  })
}

test "a challenge that it has given way to runs on" {
  play(() => {
    everyone = ann_with_holds_and_a_booking()
    everyone.ann.give_way(everyone.cy.challenge(9, 9))
    expect everyone.remove_all() == 9
    wait(49h)
    expect everyone.cy.ranks(9, 12) == "B222"
  })
}

test "three years on twelve stages go in one step, with one notice each" {
  set_time_limit(5m)
  play(() => {
    Cast { manager, ann, bo, .. } = cast()
    dates = march(1).through(Date.of(2030, 3, 1) else never)
    for i in 0..12 {
      stage_id = add_stage(manager, "Lot {i}")
      for Producer { client, production_id, .. } in [ann, bo] {
        client.send(Server.holds.place(Choice { production_id, stage_id, dates }))
      }
    }

    expect manager.send(Server.holds.remove_all(ann.production_id)) == 13_164
    expect manager.send(Server.ledger.rows(true)).map(it => (it.title, it.status, it.days))
      == List.filled(12, ("Red Harvest", "1st hold", 1_097))
    all_days = wording.and_list(List.filled_by(12, i => Text("Mar 1 – Mar 1, 2030 on Lot {i}")))
    expect told_by_stage(ann, 12) == "removed {all_days}"
      and told_by_stage(bo, 12) == "moved_up {all_days}"
  })
}

// ## The button

// Opens the manager's screen for Night Train on the stage with that number.
fn office(everyone: Cast, stage: Int) -> BrowserTab {
  Producer { ..everyone.ann.on(stage), client: everyone.manager }.open_hold()
}

test "the manager is asked about every stage, can decline, and is told how many days went"
    with test_tabs {
  play(() => {
    everyone = ann_with_holds_and_a_booking()
    tab = office(everyone, 2)
    tab.click("Remove all holds")
    expect tab.texts(css("dialog h2, dialog p")) == [
      "Remove all holds for Night Train?",
      "Stage 1: Mar 9–12, 2027 Stage 2: Mar 11–15, 2027 Stage 3: Mar 15, 2027 Firm bookings stay. Anyone behind will move up.",
    ]
    tab.click("Cancel")
    expect everyone.ranks_of(everyone.ann) == untouched

    tab.click("Remove all holds")
    tab.click("Remove")
    expect tab.is_visible("Removed 10 days.") and everyone.ranks_of(everyone.ann) == only_booked
    expect not tab.is_visible("Remove all holds")
    expect office(everyone, 3).texts(css("main button:not(.tile)"))
      == ["Cancel the booking of 1 day"]
  })
}

test "it's offered on a stage with nothing selected, only a booking, or only days that have passed"
    with test_tabs {
  play(() => {
    everyone = ann_with_holds_and_a_booking()
    everyone.ann.on(3).release(15, 15)
    wait(24h * 12)
    cleared = office(everyone, 2)
    cleared.click("Clear")
    for tab in [office(everyone, 1), cleared, office(everyone, 3)] {
      expect tab.is_visible("Remove all holds")
    }

    wait(24h * 3)
    expect not office(everyone, 2).is_visible("Remove all holds")
  })
}

test "no producer is offered it" with test_tabs {
  play(() => {
    Cast { ann, bo, .. } = ann_with_holds_and_a_booking()
    for it in [ann.on(2), bo.on(2)] {
      tab = it.open_hold()
      expect tab.is_visible("Release 5 days") and not tab.is_visible("Remove all holds")
    }
  })
}

test "it acts on the holds as they stand when the manager accepts" with test_tabs {
  play(() => {
    everyone = ann_with_holds_and_a_booking()
    tab = office(everyone, each(2, 3))
    tab.click("Remove all holds")
    everyone.ann.on(3).book(15, 15)
    everyone.ann.on(3).hold(16, 17)
    wait(3s)
    tab.click("Remove")
    expect tab.is_visible("Removed 11 days.")
    expect everyone.ranks_of(everyone.ann) == ["------------", "------------", "------B----B"]
  })
}

test "the question is withdrawn if the last hold goes while it's open" with test_tabs {
  play(() => {
    everyone = ann_with_holds_and_a_booking()
    tab = office(everyone, 2)
    tab.click("Remove all holds")
    _ = everyone.remove_all()
    wait(3s)
    expect tab.count(css("dialog")) == 0
    expect tab.has_text(css("body"), "This page changed before you could answer")
  })
}

test "the manager is told which day's challenge is in the way" with test_tabs {
  play(() => {
    everyone = ann_with_holds_and_a_booking()
    tab = office(everyone, 2)
    tab.click("Remove all holds")
    _ = everyone.cy.challenge(10, 10)
    wait(3s)
    tab.click("Remove")
    expect tab.is_visible("Mar 10, 2027 on Stage 1 is under a challenge, which has to end first.")
  })
}
