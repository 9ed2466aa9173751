// Several people act at once, or the server fails partway.
import tasks
import server/scenarios { wait }
import ./challenges
import ./holds
import ./inbox { told }
import ./main { play }
import ./scenes {
  Cast, ann_with_holds_and_a_booking, cast, challenge_waiting_on_cy, lined_up, shoot_of,
}

with scenarios

test "five productions race for the same days, and three get ranks one to three" {
  play(() => {
    Cast { ann, bo, cy, .. } = cast()
    sequels = [copy ann, copy bo].map(it => it.also_producing("The sequel"))
    racers = sequels + [ann, bo, cy]
    replies = simulate(only: [], () => {
      tasks.map_index(
        racers.size,
        i => racers[i].client.post_call(Server.holds.place(racers[i].days(8, 10))),
      )
    })

    expect replies.count(reply => reply.status() == 200) == 3
    expect racers.map(it => it.ranks(8, 10)).sorted() == ["---", "---", "111", "222", "333"]
  })
}

test "of two challenges for one day at once, just one is made" {
  play(() => {
    Cast { bo, cy, .. } = lined_up()
    racers = [bo, cy]
    replies = simulate(only: [], () => {
      tasks.map_index(2, i => racers[i].client.post_call(Server.challenges.make(shoot_of([
        racers[i].days(10, 10),
      ]))))
    })

    wait(49h)
    expect replies.count(reply => reply.status() == 200) == 1
    for i, racer in racers {
      expect racer.ranks(10, 10) == if replies[i].status() == 200 { "B" } else { "-" }
    }
  })
}

test "if the first and second holds confirm at once, the challenger gets nothing" {
  play(() => {
    Cast { ann, bo, cy, .. } = lined_up()
    id = cy.challenge(10, 12)
    racers = if each(true, false) { [copy ann, copy bo] } else { [copy bo, copy ann] }
    _ = simulate(only: [], () => {
      tasks.map_index(
        2,
        i => racers[i].client.post_call(Server.challenges.confirm(id, racers[i].production_id)),
      )
    })

    wait(49h)
    expect [ann.ranks(8, 13), bo.ranks(8, 13), cy.ranks(8, 13)] == ["11B---", "---1--", "-2-211"]
  })
}

test "the last release books all of the days or none, even if the server crashes" {
  set_time_limit(5m)
  play(() => {
    Cast { ann, bo, cy, .. } = lined_up()
    id = cy.challenge(9, 12)
    ann.give_way(id)
    same_call = bo.client.with_header("idempotency-key", "last-release")
    releasing = Server.challenges.release(id, bo.production_id)
    _ = simulate(() => same_call.post_call(releasing))
    expect cy.ranks(8, 13) is "-12211" | "-BBBB1"

    _ = same_call.send(releasing)
    expect [bo.ranks(8, 13), cy.ranks(8, 13)] == ["------", "-BBBB1"]
  })
}

// ## Several stages

test "of two challenges that share one stage, one is made whole and the other not at all" {
  play(() => {
    Cast { ann, bo, cy, .. } = cast(stages: 3)
    for it in ann.on_each([1, 2, 3]) + bo.on_each([1, 2]) + cy.on_each([2, 3]) { it.hold(9, 9) }
    racers = [bo.on_each([1, 2]), cy.on_each([2, 3])]
    replies = simulate(only: [], () => {
      tasks.map_index(2, i => {
        racers[i][0].client.post_call(
          Server.challenges.make(shoot_of(racers[i].map(it => it.days(9, 9))))
        )
      })
    })

    wait(49h)
    expect replies.count(reply => reply.status() == 200) == 1
    expect [ann, bo, cy].map(who => who.ranks_by_stage(9, 9).join(""))
      == if replies[0].status() == 200 { ["--1", "BB-", "--2"] } else { ["1--", "2--", "-BB"] }
  })
}

test "if one stage is released as another is booked, the challenger gets nothing" {
  play(() => {
    Cast { ann, bo, cy, .. } = cast(stages: 3)
    for it in [bo, cy.on(2)] + ann.on_each([1, 2, 3]) { it.hold(9, 9) }
    id = ann.challenge_for(ann.on_each([1, 2, 3]).map(it => it.days(9, 9)))
    releaser = each(0, 1)
    replies = simulate(only: [], () => {
      tasks.map_index(2, i => if i == releaser {
        bo.client.post_call(Server.challenges.release(id, bo.production_id))
      } else {
        cy.client.post_call(Server.holds.book(cy.on(2).days(9, 9)))
      })
    })

    wait(49h)
    expect ann.ranks_by_stage(9, 9).join("")
      == if replies[releaser].status() == 200 { "1-1" } else { "2-1" }
  })
}

test "the last release books every stage or none, even if the server crashes" {
  set_time_limit(5m)
  play(() => {
    (Cast { ann, cy, .. }, id) = challenge_waiting_on_cy()
    same_call = cy.client.with_header("idempotency-key", "last-release")
    releasing = Server.challenges.release(id, cy.production_id)
    _ = simulate(() => same_call.post_call(releasing))
    expect ann.ranks_by_stage(9, 15).join(" ") is "1111--- --22222 ------1"
      | "BBBB--- --BBBBB ------B"

    _ = same_call.send(releasing)
    expect ann.ranks_by_stage(9, 15).join(" ") == "BBBB--- --BBBBB ------B"
  })
}

// ## Removing all of a production's holds

test "a booking that races with the removal either stays, or is refused" {
  play(() => {
    everyone = ann_with_holds_and_a_booking()
    Cast { manager, ann, .. } = everyone
    booker = each(0, 1)
    replies = simulate(only: [], () => {
      tasks.map_index(2, i => if i == booker {
        ann.client.post_call(Server.holds.book(ann.on(2).days(11, 12)))
      } else {
        manager.post_call(Server.holds.remove_all(ann.production_id))
      })
    })

    is_booked = replies[booker].status() == 200
    expect everyone.ranks_of(ann)
      == ["------------", if is_booked { "--BB--------" } else { "------------" }, "-----------B"]
    expect everyone.bo.on(2).ranks(11, 15) == if is_booked { "--111" } else { "11111" }
  })
}

test "of a challenge and a removal at once, just one is made" {
  play(() => {
    Cast { manager, ann, bo, .. } = ann_with_holds_and_a_booking()
    challenger = each(0, 1)
    replies = simulate(only: [], () => {
      tasks.map_index(2, i => if i == challenger {
        bo.client.post_call(Server.challenges.make(shoot_of([bo.on(2).days(11, 12)])))
      } else {
        manager.post_call(Server.holds.remove_all(ann.production_id))
      })
    })

    expect replies.count(reply => reply.status() == 200) == 1
    expect ann.ranks_by_stage(9, 15).join(" ")
      == if replies[challenger].status() == 200 {
        "2222--- --11111 ------1"
      } else {
        "------- ------- -------"
      }
  })
}

test "the holds go on every stage or on none, with their notices, even if the server crashes" {
  set_time_limit(5m)
  play(() => {
    Cast { manager, ann, bo, cy } = ann_with_holds_and_a_booking()
    same_call = manager.with_header("idempotency-key", "remove-all")
    removing = Server.holds.remove_all(ann.production_id)
    _ = simulate(() => same_call.post_call(removing))
    outcome = (ann.ranks_by_stage(9, 15).join(" "), told(bo, 2), told(cy))
    expect outcome is ("2222--- --11111 ------1", "", "")
      | ("------- ------- -------", "moved_up Mar 11–15", "moved_up Mar 9–12")

    expect same_call.send(removing) == 10
    expect told(ann, 5) == "removed Mar 9–12, Mar 11–15 and Mar 15"
  })
}
