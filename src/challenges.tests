import calls { Edit }
import test_tabs
import server/scenarios { kill, start, wait }
import ./activity
import ./challenge_cards
import ./day { holder }
import ./main { play }
import ./model { first_midnight }
import ./scenes { Cast, cast, lined_up, march }
import ./studio { HouseRules }

with scenarios

test "a challenger is booked as soon as the last of those ahead releases" {
  play(() => {
    Cast { ann, bo, cy, .. } = lined_up()
    id = cy.challenge(9, 12)
    ann.give_way(id)
    expect [ann.ranks(8, 13), bo.ranks(8, 13), cy.ranks(8, 13)] == ["1-----", "--11--", "-12211"]
    expect ann.confirm(id) fails e and e.message == "You've already released those days."
    bo.give_way(id)
    expect [bo.ranks(8, 13), cy.ranks(8, 13)] == ["------", "-BBBB1"]
  })
}

test "if the first hold confirms, the challenger gets none of its days" {
  play(() => {
    Cast { ann, bo, cy, .. } = lined_up()
    id = cy.challenge(9, 12)
    ann.confirm(id)
    expect bo.give_way(id) fails e and e.message.starts_with("That challenge is over")
    wait(49h)
    expect [ann.ranks(8, 13), bo.ranks(8, 13), cy.ranks(8, 13)] == ["1BB---", "---1--", "---211"]
  })
}

test "those who miss the deadline lose just the challenged days, and can't answer late" {
  play(() => {
    Cast { manager, ann, bo, cy } = lined_up()
    id = cy.challenge(9, 12)
    wait(48h - 1s)
    expect cy.ranks(8, 13) == "-23211"
    wait(2s)

    expect ann.confirm(id) fails e and e.message.starts_with("The deadline has passed")
    expect bo.give_way(id) fails e and e.message.starts_with("The deadline has passed")
    expect manager.send(Server.challenges.call_off(id)) fails e
      and e.message.starts_with("The deadline has passed")
    expect ann.book(8, 10) fails e and e.message == "Mar 9, 2027 is already booked."
    expect [ann.ranks(8, 13), bo.ranks(8, 13), cy.ranks(8, 13)] == ["1-----", "------", "-BBBB1"]
  })
}

test "a deadline that passes while the server is down is settled when it's back" {
  play(() => {
    Cast { ann, cy, .. } = lined_up()
    id = cy.challenge(9, 12)
    kill()
    wait(50h)
    start([])
    expect ann.confirm(id) fails e and e.message.starts_with("The deadline has passed")
    expect scenarios.becomes_true(5s, () => cy.ranks(8, 13) == "-BBBB1")
  })
}

test "a second hold that confirms takes the challenge over, with the same deadline" {
  play(() => {
    Cast { ann, bo, cy, .. } = lined_up()
    id = cy.challenge(9, 12)
    wait(47h)
    bo.confirm(id)
    expect [ann.ranks(8, 13), bo.ranks(8, 13), cy.ranks(8, 13)] == ["111---", "--21--", "-23211"]
    expect bo.release(11, 11) fails e and e.message.starts_with("You're committed")
    wait(1h + 1s)
    expect [ann.ranks(8, 13), bo.ranks(8, 13), cy.ranks(8, 13)] == ["11----", "--BB--", "-2--11"]
  })
}

test "someone who took a challenge over, and confirms again, is told that she already has" {
  play(() => {
    Cast { manager, ann, bo, cy } = cast()
    for producer in [bo, copy ann, copy cy] { producer.hold(9, 9) }
    id = cy.challenge(9, 9)
    deadline = manager.send(Server.challenge_cards.open())[0].deadline
    wait(1h)
    ann.confirm(id)
    expect ann.confirm(id) fails e
      and e.message == "You've already confirmed, which took that challenge over."
    expect manager.send(Server.challenge_cards.open()).map(it => (it.production_id, it.deadline))
      == [(ann.production_id, deadline)]
  })
}

test "booking or releasing a challenged day counts as an answer for that day" {
  play(() => {
    Cast { ann, bo, cy, .. } = lined_up()
    _ = cy.challenge(9, 12)
    ann.release(8, 10)
    bo.release(10, 10)
    expect cy.ranks(8, 13) == "-11211"
    is_booking = each(true, false)
    if is_booking { bo.book(11, 11) } else { bo.release(11, 11) }
    expect cy.ranks(8, 13) == if is_booking { "-11-11" } else { "-BBBB1" }
    wait(49h)
    expect cy.ranks(8, 13) == if is_booking { "-11-11" } else { "-BBBB1" }
  })
}

test "a challenge needs held days, someone ahead, time to answer, and no other challenge" {
  play(() => {
    Cast { ann, bo, cy, .. } = cast()
    for producer in [copy ann, copy bo, copy cy] { producer.hold(2, 5) }
    expect bo.challenge(4, 6) fails e and e.message.contains("doesn't hold Mar 6")
    expect ann.challenge(4, 5) fails e and e.message.starts_with("Nobody is ahead of you")
    expect bo.challenge(2, 5) fails e and e.message.ends_with("days after Mar 3, 2027.")
    _ = bo.challenge(4, 5)
    expect cy.challenge(5, 5) fails e and e.message.starts_with("Mar 5, 2027 is under a challenge")
  })
}

test "only those who were asked can answer, and only a manager can call it off" {
  play(() => {
    Cast { manager, ann, bo, cy } = lined_up()
    id = bo.challenge(10, 11)
    for outsider in [copy bo, copy cy] {
      expect outsider.confirm(id) fails e and e.kind is :not_found
      expect outsider.client.send(Server.challenges.call_off(id)) fails e and e.kind is :forbidden
    }

    for client in [copy manager, copy bo.client] {
      expect client.send(Server.challenges.release(id, ann.production_id)) fails e
        and e.kind is :not_found
    }

    expect manager.send(Server.holds.remove(ann.days(10, 10))) fails e
      and e.message.contains("under a challenge")

    manager.send(Server.challenges.call_off(id))
    wait(49h)
    expect [ann.ranks(8, 13), bo.ranks(8, 13), cy.ranks(8, 13)] == ["111---", "--21--", "-23211"]
  })
}

test "new house rules apply to the next challenge, and not to one that's open" {
  play(() => {
    Cast { manager, ann, bo, .. } = cast()
    for producer in [ann, copy bo] { producer.hold(2, 8) }
    _ = bo.challenge(8, 8)
    in_tokyo = HouseRules { zone_name: "Asia/Tokyo", answer_hours: 12 }
    _ = manager.send(
      Server.studio.update(Edit.of(manager.send(Server.studio.settings()), in_tokyo))
    )

    // The deadline would be 21:00 UTC on March 1, when it's already March 2 in Tokyo.
    expect bo.challenge(2, 3) fails e
      and e.message
        == "Those ahead get 12 hours to answer, so you can only challenge for days after Mar 2, 2027."
    _ = bo.challenge(3, 3)
    wait(13h)
    expect bo.ranks(2, 8) == "2B22222"
  })
}

// ## Days that are too near

test "a challenge that's too near is told the last day that is, whichever days it chose" {
  play(() => {
    Cast { manager, ann, bo, .. } = cast()
    for producer in [ann, copy bo] { producer.hold(2, 12) }
    (answer_hours, cutoff): (state.AnswerHours, Int) = each((48, 3), (168, 8))
    rules = HouseRules { zone_name: "UTC", answer_hours }
    _ = manager.send(Server.studio.update(Edit.of(manager.send(Server.studio.settings()), rules)))
    for (first, last) in [(2, 2), (3, 3), (2, 12)] {
      expect bo.challenge(first, last) fails e
        and e.message
          == "Those ahead get {answer_hours} hours to answer, so you can only challenge for days after Mar {cutoff}, 2027."
    }

    _ = bo.challenge(cutoff + 1, 12)
  })
}

fn too_near(db: State, date: Date, deadline: Moment) -> Text? {
  check_ends_in_time(db, Hold.of(holder("bo"), [("1", date)]), deadline) catch refusal {
    return "{refusal}"
  }

  none
}

// Havana's clocks skip the midnight that begins March 14, and Santiago's go back at April 4's.
test "every day up to a refusal's cutoff is refused, and the next isn't, whenever the deadline is" {
  set_time_limit(5m)
  var db = state.empty()
  db.settings.zone_name =
    each("UTC", "Asia/Tokyo", "Pacific/Honolulu", "America/Havana", "America/Santiago")
  around = each(13, 34)
  days =
    (march(1).plus_days(around - 3) else never).through(march(1).plus_days(around + 3) else never)
  for hour in -24..=24 {
    for nudge in [-1ms, 0ms, 1ms] {
      deadline = first_midnight + 24h * around + 1h * hour + nudge
      refusals = days.map(date => too_near(db, date, deadline))
      accepted = refusals.find_where(it => it is none) else never
      expect accepted > 0 and refusals[accepted..].all(it => it is none)
      for refusal in refusals[..accepted] {
        expect (refusal else never).contains("days after {wording.full_date(days[accepted - 1])}.")
      }
    }
  }
}

// ## One producer on both sides

test "a challenge can't include a day on which the producer's other production is ahead" {
  play(() => {
    Cast { ann, bo, .. } = cast()
    day_shift = ann.also_producing("Day Shift")
    bo.hold(9, 21)
    ann.hold(22, 22)
    day_shift.hold(9, 22)
    expect day_shift.challenge(9, 22) fails e
      and e.message
        == "Your own Night Train is ahead on Mar 22, 2027. You can release those days first, and then challenge."
    expect bo.client.send(Server.activity.list(none)).entries.map(it => it.what.name) == ["held"]

    bo.give_way(day_shift.challenge(9, 21))
    expect day_shift.ranks(9, 22) == "BBBBBBBBBBBBB2"
  })
}

test "a production may challenge while its producer's other one is behind it, but not ahead" {
  play(() => {
    Cast { ann, bo, .. } = cast()
    day_shift = ann.also_producing("Day Shift")
    ann.hold(9, 9)
    bo.hold(10, 10)
    day_shift.hold(9, 10)
    ann.hold(10, 10)
    expect day_shift.challenge(9, 9) fails e and e.message.starts_with("Your own Night Train")
    bo.give_way(day_shift.challenge(10, 10))
    expect [ann.ranks(9, 10), day_shift.ranks(9, 10)] == ["1-", "2B"]
  })
}

test "a challenge isn't taken over from behind the producer's other production" {
  play(() => {
    Cast { manager, ann, bo, cy } = cast()
    day_shift = ann.also_producing("Day Shift")
    bo.hold(9, 9)
    ann.hold(10, 10)
    day_shift.hold(9, 10)
    cy.hold(9, 10)
    id = cy.challenge(9, 10)
    wait(1h + 30s)
    before = manager.send(Server.challenge_cards.open())
    expect day_shift.confirm(id) fails e
      and e.message
        == "Your own Night Train is ahead on Mar 10, 2027. You can release those days first, and then confirm."
    expect manager.send(Server.challenge_cards.open()) == before

    ann.release(10, 10)
    day_shift.confirm(id)
    wait(47h - 1m)
    expect day_shift.ranks(9, 10) == "21"
    wait(1m)
    expect [bo.ranks(9, 10), day_shift.ranks(9, 10), cy.ranks(9, 10)] == ["--", "BB", "--"]
  })
}

test "the refusal names each of the producer's productions that's ahead, and no rival"
    with test_tabs {
  play(() => {
    Cast { ann, bo, .. } = cast()
    (day_shift, pilot) = (ann.also_producing("Day Shift"), ann.also_producing("Pilot"))
    bo.hold(9, 9)
    ann.hold(9, 10)
    pilot.hold(11, 12)
    day_shift.hold(9, 12)
    tab = day_shift.open_hold()
    tab.click("Challenge for 4 days")
    tab.click("Commit and challenge")
    expect tab.is_visible(
      "Your own Night Train is ahead on Mar 9–10, 2027. Your own Pilot is ahead on Mar 11–12, 2027. You can release those days first, and then challenge."
    )
  })
}
