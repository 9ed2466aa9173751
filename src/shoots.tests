// One challenge for several stages. shoot_screens.tests has what the page shows of it.
import time
import server/scenarios { checkpoint, kill, start, wait }
import ./calendar
import ./challenge_cards
import ./challenges
import ./holds { Choice }
import ./inbox { challenge_mail, let_off_mail, links_to, mail_to, still_owing_mail, told_by_stage }
import ./ledger
import ./main { play }
import ./people { invited }
import ./scenes {
  Cast, Producer, add_stage, ann_behind_on_two_stages, cast, challenge_waiting_on_cy, march,
  producing, set_disabled, ten_days_in_words,
}

with scenarios

// Gives a production's ranks on each stage, from March 9 to 15.
fn ranks(producer: Producer) -> List<Text> { producer.ranks_by_stage(9, 15) }

const all_booked: List<Text> = ["BBBB---", "--BBBBB", "------B"]

// Gives the names of the stages that have a day under challenge.
fn contested(everyone: Cast) -> List<Text> {
  everyone.manager.send(Server.calendar.weeks(march(1))).rows
    .filter(row => row.bars.any(bar => bar.standing.footing is not :penciled | :booked))
    .map(row => Text(row.stage.details.name))
}

test "each production is asked only about its own days, by one notice and one mail" {
  play(() => {
    everyone = ann_behind_on_two_stages()
    since = checkpoint()
    _ = everyone.ann.challenge_for(everyone.anns_ten_days().reversed())
    wait(1m)
    expect told_by_stage(everyone.bo, 1) == "challenged Mar 9–12 on Stage 1"
    expect told_by_stage(everyone.ann, 3) == "challenging {ten_days_in_words}"
    expect mail_to("bo", since) == [challenge_mail("Stage 1: Mar 9–12, 2027")]
    expect links_to("bo", since)
      == ["https://app.example/holds/{everyone.bo.production_id}/{everyone.bo.stage_id}"]

    cards = everyone.bo.client.post_call(Server.challenge_cards.open())
    for rest in ["Stage 2", "Stage 3", everyone.cy.on(2).stage_id[..], "2027-03-15"] {
      expect not cards.contains(rest)
    }
  })
}

test "no stage is booked until the last one clears, and the challenger is committed on all" {
  play(() => {
    (Cast { ann, cy, .. }, id) = challenge_waiting_on_cy()
    expect ranks(ann) == ["1111---", "--22222", "------1"]
    expect ann.on(3).book(15, 15) fails e and e.message.starts_with("You're committed to Mar 15")
    expect ann.release(9, 9) fails e and e.message.starts_with("You're committed to Mar 9")
    cy.give_way(id)
    expect ranks(ann) == all_booked
    expect told_by_stage(ann, 4) == "moved_up Mar 9–12 on Stage 1; won {ten_days_in_words}"
  })
}

test "one day that's booked ahead defeats it on every stage" {
  play(() => {
    (everyone, _) = challenge_waiting_on_cy()
    Cast { ann, cy, .. } = everyone
    cy.on(2).book(13, 13)
    expect ranks(ann) == ["1111---", "--22-22", "------1"] and contested(everyone).is_empty()
    expect told_by_stage(ann, 5) == "lost {ten_days_in_words}"
    expect told_by_stage(cy, 2)
      == "booked Mar 13 on Stage 2; let_off Mar 11–12, Mar 14–15 on Stage 2"
    ann.book(9, 12)
    wait(49h)
    expect ranks(ann) == ["BBBB---", "--22-22", "------1"]
  })
}

test "the deadline books every stage, even after a restart" {
  play(() => {
    (Cast { ann, cy, .. }, id) = challenge_waiting_on_cy()
    wait(24h)
    kill()
    start([])
    wait(24h)
    expect cy.confirm(id) fails e and e.message.starts_with("The deadline has passed")
    expect scenarios.becomes_true(5s, () => ranks(ann) == all_booked)
    expect told_by_stage(cy, 2) == "missed Mar 11–15 on Stage 2"
  })
}

test "calling it off, or disabling the challenger, ends it on every stage" {
  play(() => {
    (everyone, id) = challenge_waiting_on_cy()
    Cast { manager, ann, cy, .. } = everyone
    wait(1m)
    since = checkpoint()
    if each(true, false) {
      manager.send(Server.challenges.call_off(id))
      expect told_by_stage(ann, 5) == "called_off {ten_days_in_words}"
    } else {
      set_disabled(manager, "ann", true)
    }

    wait(49h)
    expect contested(everyone).is_empty()
    expect ranks(Producer { ..ann, client: manager }) == ["1111---", "--22222", "------1"]
    expect told_by_stage(cy, 2) == "let_off Mar 11–15 on Stage 2"
    expect mail_to("cy", since) == [let_off_mail("Stage 2: Mar 11–15, 2027")]
  })
}

test "a disabling still gives a notice for each stage that had a challenge of its own" {
  play(() => {
    Cast { manager, ann, bo, .. } = cast(stages: 3)
    for it in bo.on_each([1, 2, 3]) + ann.on_each([1, 2, 3]) { it.hold(9, 9) }
    _ = (ann.challenge(9, 9), ann.challenge_for([ann.on(2).days(9, 9), ann.on(3).days(9, 9)]))
    set_disabled(manager, "ann", true)
    expect told_by_stage(bo, 5)
      == "let_off Mar 9 on Stage 1; let_off Mar 9 on Stage 2 and Mar 9 on Stage 3"
  })
}

test "a production that's ahead on two stages is asked once, and answers for both" {
  play(() => {
    Cast { ann, bo, .. } = cast(stages: 3)
    for it in bo.on_each([1, 2]) + ann.on_each([1, 2]) { it.hold(9, 9) }
    since = checkpoint()
    id = ann.challenge_for(ann.on_each([1, 2]).map(it => it.days(9, 9)))
    wait(1m)
    expect told_by_stage(bo, 2) == "challenged Mar 9 on Stage 1 and Mar 9 on Stage 2"
    expect mail_to("bo", since) == [challenge_mail("Stage 1: Mar 9, 2027 | Stage 2: Mar 9, 2027")]
    bo.confirm(id)
    expect [bo, ann].flat_map(it => it.ranks_by_stage(9, 9)).join("") == "BB----"
  })
}

test "a takeover is for all that's owed, books nothing yet, and frees the other stages" {
  play(() => {
    everyone = cast(stages: 3)
    Cast { ann, bo, cy, .. } = everyone
    for it in ann.on_each([2, 3]) + bo.on_each([1, 2]) + cy.on_each([1, 2, 3]) { it.hold(9, 9) }
    id = cy.challenge_for(cy.on_each([1, 2, 3]).map(it => it.days(9, 9)))
    wait(1h)
    since = checkpoint()
    bo.confirm(id)
    expect [ann, bo, cy].map(who => who.ranks_by_stage(9, 9).join("")) == ["-11", "12-", "232"]
    expect contested(everyone) == ["Stage 1", "Stage 2"]
    wait(1m)
    expect mail_to("ann", since).last()
      == still_owing_mail("Stage 3: Mar 9, 2027", "Stage 2: Mar 9, 2027")

    is_answered = each(true, false)
    if is_answered { ann.confirm(id) }
    wait(47h)
    expect [ann, bo, cy].map(who => who.ranks_by_stage(9, 9).join(""))
      == if is_answered { ["-B1", "1--", "2-2"] } else { ["--1", "BB-", "--2"] }
  })
}

test "a takeover is refused if the producer's other production is ahead on any stage" {
  play(() => {
    Cast { ann, cy, .. } = cast(stages: 3)
    day_shift = ann.on(2).also_producing("Day Shift")
    day_shift.hold(9, 9)
    for it in ann.on_each([1, 2]) + cy.on_each([1, 2]) { it.hold(9, 9) }
    id = cy.challenge_for(cy.on_each([1, 2]).map(it => it.days(9, 9)))
    expect ann.confirm(id) fails e
      and e.message
        == "Your own Day Shift is ahead on Mar 9, 2027 on Stage 2. You can release those days first, and then confirm."
  })
}

test "one bad day refuses the whole request, which names its stage, and nobody is told" {
  play(() => {
    everyone = cast(stages: 3)
    Cast { ann, bo, cy, .. } = everyone
    for it in [bo, ann] { it.hold(9, 9) }
    ann.on(2).hold(3, 4)
    for it in [ann.on(2).also_producing("Day Shift"), ann.on(2)] { it.hold(10, 10) }
    for it in [producing(invited("di"), "Low Tide", cy.stage_ids).on(2), cy.on(2), ann.on(2)] {
      it.hold(11, 11)
    }

    _ = cy.on(2).challenge(11, 11)
    ann.on(2).hold(13, 13)
    ann.on(2).book(13, 13)

    first = ann.days(9, 9)
    for (date, reason) in [
      ("2027-02-28", "Feb 28, 2027 on Stage 2 has already passed."),
      ("2027-03-03", "You can't challenge for Mar 3, 2027 on Stage 2. Those ahead get 48 hours"),
      ("2027-03-10", "Your own Day Shift is ahead on Mar 10, 2027 on Stage 2."),
      ("2027-03-11", "Mar 11, 2027 on Stage 2 is under a challenge"),
      ("2027-03-12", "This production doesn't hold Mar 12, 2027 on Stage 2"),
      ("2027-03-13", "Mar 13, 2027 on Stage 2 is already booked."),
      ("2030-03-02", "You can't challenge for Mar 2, 2030 on Stage 2. The calendar is only open"),
    ] {
      second = Choice {
        ..ann.on(2).days(4, 4),
        dates: [march(4), time.Date.parse(date) else never],
      }

      expect ann.challenge_for([first, second]) fails e and e.message.starts_with(reason)
    }

    expect ann.challenge_for([first, ann.on(2).days(4, 4), first]) fails e
      and e.message == "Stage 1 can only be in a challenge once."
    expect ann.challenge_for([first, Choice { ..first, stage_id: "none" }]) fails e
      and e.message == "There's no such stage."
    expect contested(everyone) == ["Stage 2"] and told_by_stage(bo, 1) == ""

    bo.give_way(ann.challenge_for([first, ann.on(2).days(4, 4)]))
    expect [ann.ranks(9, 9), ann.on(2).ranks(3, 4)] == ["B", "1B"]
  })
}

test "someone has to be ahead on one of the stages" {
  play(() => {
    Cast { ann, .. } = cast(stages: 3)
    for it in ann.on_each([1, 2, 3]) { it.hold(9, 9) }
    expect ann.challenge_for(ann.on_each([1, 2, 3]).map(it => it.days(9, 9))) fails e
      and e.message.starts_with("Nobody is ahead of you")
  })
}

test "three years on ten stages are booked in one step, by a release or by the deadline" {
  set_time_limit(5m)
  play(() => {
    Cast { manager, ann, bo, .. } = cast()
    dates = march(4).through(time.Date.of(2030, 3, 1) else never)
    choices = List.filled_by(10, i => {
      stage_id = add_stage(manager, "Lot {i}")
      bo.client.send(Server.holds.place(Choice {
        production_id: bo.production_id,
        stage_id,
        dates,
      }))

      choice = Choice { production_id: ann.production_id, stage_id, dates }
      ann.client.send(Server.holds.place(choice))
      choice
    })

    id = ann.challenge_for(choices)
    if each(true, false) { bo.give_way(id) } else { wait(48h + 5s) }
    expect manager.send(Server.ledger.rows(true)).map(it => (it.title, it.status, it.days))
      == List.filled(10, ("Night Train", "Firm booking", 1_094))
  })
}
