// A manager removes all the holds of a production that has fallen through.
import calls { Edit }
import tasks
import test_tabs { BrowserTab, css }
import time { Date }
import server/scenarios { anonymous, checkpoint, wait }
import ../share/wording
import ./calendar
import ./challenges
import ./holds { Choice }
import ./ledger
import ./main { play }
import ./notices
import ./people { id_of, invited }
import ./scenes { Cast, Lot, Producer, add_stage, cast, march, producing, the_slate }
import ./studio { HouseRules }
import ./stages

with scenarios

// These are Night Train's ranks on each stage, from March 9 to 20.
const untouched: List<Text> = ["2222--------", "--11111-----", "------1----B"]
const only_booked: List<Text> = ["------------", "------------", "-----------B"]

const ten_days = "Mar 9–12 on Stage 1, Mar 11–15 on Stage 2 and Mar 15 on Stage 3"

fn told(stages: [Producer], earlier: Int) -> Text {
  notices.told(stages[0], holds_placed: earlier, names_stages: true)
}

test "its holds go on every stage, its booking stays, and those behind move up" {
  play(() => {
    slate = the_slate()
    expect slate.ranks_of(slate.ann) == untouched
    expect slate.remove_all() == 10
    expect slate.ranks_of(slate.ann) == only_booked
    expect slate.ranks_of(slate.bo) == ["1111--------", "--11111-----", "------------"]
    expect slate.ranks_of(slate.cy) == ["2222--------", "------------", "------------"]
    slate.cy[2].hold(15, 15)
    expect slate.cy[2].ranks(15, 15) == "1"
  })
}

test "each production gets one notice and one mail, with just its own days" {
  play(() => {
    slate = the_slate()
    since = checkpoint()
    _ = slate.remove_all()
    wait(1m)
    expect told(slate.ann, 5) == "removed {ten_days}"
    expect told(slate.bo, 2) == "moved_up Mar 11–15 on Stage 2"
    expect told(slate.cy, 1) == "moved_up Mar 9–12 on Stage 1"

    for (name, subject, days) in [
      (
        "ann",
        "The studio removed your hold",
        "Stage 1: Mar 9–12, 2027; Stage 2: Mar 11–15, 2027; Stage 3: Mar 15, 2027",
      ),
      ("bo", "You moved up in line", "Stage 2: Mar 11–15, 2027"),
      ("cy", "You moved up in line", "Stage 1: Mar 9–12, 2027"),
    ] {
      mails = since.outgoing_calls("MAIL {name}@example.com")
      expect mails.map(it => it.header("Subject")) == [subject]
      expect mails[0].body.lines().filter(it => it.starts_with("Stage")).join("; ") == days
    }
  })
}

test "a second request is refused, and the production can hold again at the back" {
  play(() => {
    slate = the_slate()
    _ = slate.remove_all()
    expect slate.remove_all() fails e and e.message == "This production has no holds to remove."
    expect [told(slate.ann, 6), told(slate.bo, 3), told(slate.cy, 2)] == ["", "", ""]
    slate.ann[0].hold(9, 9)
    expect slate.ann[0].ranks(9, 10) == "3-"
    expect slate.manager.send(Server.holds.remove_all("none")) fails e
      and e.message == "There's no such production."
  })
}

test "it works on a closed stage and a disabled producer, whose other production moves up" {
  play(() => {
    slate = the_slate()
    Lot { manager, ann, .. } = slate
    day_shift = producing(ann[2].client, "Day Shift", ann[2].stage_id)
    day_shift.hold(15, 15)
    manager.send(Server.stages.set_closed(ann[1].stage_id, true))
    manager.send(Server.people.set_disabled(id_of(manager, "ann"), true))
    since = checkpoint()
    expect slate.remove_all() == 10
    wait(1m)
    expect slate.ranks_of(ann) == only_booked and slate.ranks_of([day_shift]) == ["------1-----"]
    expect since.outgoing_calls("MAIL ann@example.com").is_empty()
    expect since.outgoing_calls("MAIL bo@example.com").size == 1
  })
}

test "days that have passed stay as they were" {
  play(() => {
    slate = the_slate()
    wait(24h * 10)
    expect slate.remove_all() == 8
    expect told(slate.ann, 5)
      == "removed Mar 11–12 on Stage 1, Mar 11–15 on Stage 2 and Mar 15 on Stage 3"
    bars = slate.manager.send(Server.calendar.weeks(march(9))).rows[0].bars
    expect bars
        .filter(it => it.production?.title == "Night Train")
        .map(it => (it.standing.rank, it.run.first, it.run.last))
      == [(2, march(9), march(10))]
  })
}

test "it goes by the studio's date, and takes a day that's now over three years ahead" {
  play(() => {
    Cast { manager, ann, .. } = cast()
    dates: List<Date> = [march(1), Date.of(2030, 3, 1) else never]
    ann.client.send(Server.holds.place(Choice { ..ann.days(1, 1), dates }))

    // It's February 28 in Honolulu now, and will still be March 1 there in 24 hours.
    was = manager.send(Server.studio.settings())
    moved = HouseRules { ..was, zone_name: "Pacific/Honolulu" }
    _ = manager.send(Server.studio.update(Edit.of(was, moved)))
    wait(each(0h, 24h))
    expect manager.send(Server.holds.remove_all(ann.production_id)) == 2
  })
}

test "its producer, a rival and a visitor are refused" {
  play(() => {
    slate = the_slate()
    removing = Server.holds.remove_all(slate.ann[0].production_id)
    for it in [slate.ann[0], slate.bo[0]] {
      expect it.client.send(removing) fails e and e.kind is :forbidden
      expect it.client.send(Server.holds.removable(slate.ann[0].production_id)) fails e
        and e.kind is :forbidden
    }

    expect anonymous().send(removing) fails e and e.kind is :signed_out
    expect slate.ranks_of(slate.ann) == untouched
  })
}

test "a request that's on its way when its sender stops being a manager is refused" {
  play(() => {
    slate = the_slate()
    (deputy, deputy_id) = invited("di", :manager)
    slow = deputy.with_slow_body(4s)
    replies = tasks.map_index(2, i => {
      if i == 0 {
        return slow.post_call(Server.holds.remove_all(slate.ann[0].production_id)).status()
      }

      wait(1s)
      slate.manager.send(Server.people.set_role(deputy_id, :producer))
      200
    })

    // The store tells a write whose sender has just been demoted to try again.
    expect replies == [503, 200]
    expect Lot { ..slate, manager: deputy }.remove_all() fails e and e.kind is :forbidden
    expect slate.ranks_of(slate.ann) == untouched
  })
}

test "a challenge has to end first, whether the production made it, is ahead or is behind" {
  play(() => {
    slate = the_slate()
    Lot { manager, ann, bo, cy } = slate
    var line: List<Producer> = [bo[2], cy[2]]
    line.insert(each(0, 1, 2), ann[2])
    for it in line { it.hold(18, 18) }
    id = line[1].challenge(18, 18)
    before = [ann, bo, cy].map(it => slate.ranks_of(it))
    expect slate.remove_all() fails e
      and e.message == "Mar 18, 2027 on Stage 3 is under a challenge, which has to end first."
    expect [ann, bo, cy].map(it => slate.ranks_of(it)) == before

    manager.send(Server.challenges.call_off(id))
    expect slate.remove_all() == 11 and slate.ranks_of(ann) == only_booked
  })
}

test "a challenge that it has given way to runs on" {
  play(() => {
    slate = the_slate()
    slate.ann[0].give_way(slate.cy[0].challenge(9, 9))
    expect slate.remove_all() == 9
    wait(49h)
    expect slate.cy[0].ranks(9, 12) == "B222"
  })
}

test "three years on twelve stages go in one step, with one notice each" {
  set_time_limit(5m)
  play(() => {
    Cast { manager, ann, bo, .. } = cast()
    dates = march(1).through(Date.of(2030, 3, 1) else never)
    for i in 0..12 {
      stage_id = add_stage(manager, "Lot {i}")
      for Producer { client, production_id, .. } in [ann, bo] {
        client.send(Server.holds.place(Choice { production_id, stage_id, dates }))
      }
    }

    expect manager.send(Server.holds.remove_all(ann.production_id)) == 13_164
    expect manager.send(Server.ledger.rows(true)).map(it => (it.title, it.status, it.days))
      == List.filled(12, ("Red Harvest", "1st hold", 1_097))
    all_days = wording.and_list(List.filled_by(12, i => Text("Mar 1 – Mar 1, 2030 on Lot {i}")))
    expect told([ann], 12) == "removed {all_days}" and told([bo], 12) == "moved_up {all_days}"
  })
}

// ## The button

// Opens the manager's screen for Night Train on the stage with that number.
fn office(slate: Lot, stage: Int) -> BrowserTab {
  Producer { ..slate.ann[stage - 1], client: slate.manager }.open_hold()
}

test "the manager is asked about every stage, can decline, and is told how many days went"
    with test_tabs {
  play(() => {
    slate = the_slate()
    tab = office(slate, 2)
    tab.click("Remove all holds")
    expect tab.texts(css("dialog h2, dialog p")) == [
      "Remove all holds for Night Train?",
      "Stage 1: Mar 9–12, 2027 Stage 2: Mar 11–15, 2027 Stage 3: Mar 15, 2027 Firm bookings stay. Anyone behind will move up.",
    ]
    tab.click("Cancel")
    expect slate.ranks_of(slate.ann) == untouched

    tab.click("Remove all holds")
    tab.click("Remove")
    expect tab.is_visible("Removed 10 days.") and slate.ranks_of(slate.ann) == only_booked
    expect not tab.is_visible("Remove all holds")
    expect office(slate, 3).texts(css("main button:not(.tile)")) == ["Cancel the booking of 1 day"]
  })
}

test "it's offered on a stage with nothing selected, only a booking, or only days that have passed"
    with test_tabs {
  play(() => {
    slate = the_slate()
    slate.ann[2].release(15, 15)
    wait(24h * 12)
    cleared = office(slate, 2)
    cleared.click("Clear")
    for tab in [office(slate, 1), cleared, office(slate, 3)] {
      expect tab.is_visible("Remove all holds")
    }

    wait(24h * 3)
    expect not office(slate, 2).is_visible("Remove all holds")
  })
}

test "no producer is offered it" with test_tabs {
  play(() => {
    Lot { ann, bo, .. } = the_slate()
    for it in [ann[1], bo[1]] {
      tab = it.open_hold()
      expect tab.is_visible("Release 5 days") and not tab.is_visible("Remove all holds")
    }
  })
}

test "it acts on the holds as they stand when the manager accepts" with test_tabs {
  play(() => {
    slate = the_slate()
    tab = office(slate, each(2, 3))
    tab.click("Remove all holds")
    slate.ann[2].book(15, 15)
    slate.ann[2].hold(16, 17)
    wait(3s)
    tab.click("Remove")
    expect tab.is_visible("Removed 11 days.")
    expect slate.ranks_of(slate.ann) == ["------------", "------------", "------B----B"]
  })
}

test "the question is withdrawn if the last hold goes while it's open" with test_tabs {
  play(() => {
    slate = the_slate()
    tab = office(slate, 2)
    tab.click("Remove all holds")
    _ = slate.remove_all()
    wait(3s)
    expect tab.count(css("dialog")) == 0
    expect tab.has_text(css("body"), "This page changed before you could answer")
  })
}

test "the manager is told which day's challenge is in the way" with test_tabs {
  play(() => {
    slate = the_slate()
    tab = office(slate, 2)
    tab.click("Remove all holds")
    _ = slate.cy[0].challenge(10, 10)
    wait(3s)
    tab.click("Remove")
    expect tab.is_visible("Mar 10, 2027 on Stage 1 is under a challenge, which has to end first.")
  })
}
