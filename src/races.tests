// Several people act at once, or the server fails partway.
import tasks
import server/scenarios { wait }
import ./challenges
import ./holds
import ./main { play }
import ./notices { told }
import ./scenes {
  Cast, Lot, Producer, cast, lined_up, lot, producing, shoot_of, the_shoot, the_slate,
}

with scenarios

test "five productions race for the same days, and three get ranks one to three" {
  play(() => {
    Cast { ann, bo, cy, .. } = cast()
    sequels = [copy ann, copy bo].map(it => producing(it.client, "The sequel", it.stage_id))
    racers = sequels + [ann, bo, cy]
    replies = simulate(only: [], () => {
      tasks.map_index(
        racers.size,
        i => racers[i].client.post_call(Server.holds.place(racers[i].days(8, 10))),
      )
    })

    expect replies.count(reply => reply.status() == 200) == 3
    expect racers.map(it => it.ranks(8, 10)).sorted() == ["---", "---", "111", "222", "333"]
  })
}

test "of two challenges for one day at once, just one is made" {
  play(() => {
    Cast { bo, cy, .. } = lined_up()
    racers = [bo, cy]
    replies = simulate(only: [], () => {
      tasks.map_index(2, i => racers[i].client.post_call(Server.challenges.make(shoot_of([
        racers[i].days(10, 10),
      ]))))
    })

    wait(49h)
    expect replies.count(reply => reply.status() == 200) == 1
    for i, racer in racers {
      expect racer.ranks(10, 10) == if replies[i].status() == 200 { "B" } else { "-" }
    }
  })
}

test "if the first and second holds confirm at once, the challenger gets nothing" {
  play(() => {
    Cast { ann, bo, cy, .. } = lined_up()
    id = cy.challenge(10, 12)
    racers = if each(true, false) { [copy ann, copy bo] } else { [copy bo, copy ann] }
    _ = simulate(only: [], () => {
      tasks.map_index(
        2,
        i => racers[i].client.post_call(Server.challenges.confirm(id, racers[i].production_id)),
      )
    })

    wait(49h)
    expect [ann.ranks(8, 13), bo.ranks(8, 13), cy.ranks(8, 13)] == ["11B---", "---1--", "-2-211"]
  })
}

test "the last release books all of the days or none, even if the server crashes" {
  set_time_limit(5m)
  play(() => {
    Cast { ann, bo, cy, .. } = lined_up()
    id = cy.challenge(9, 12)
    ann.give_way(id)
    same_call = bo.client.with_header("idempotency-key", "last-release")
    releasing = Server.challenges.release(id, bo.production_id)
    _ = simulate(() => same_call.post_call(releasing))
    expect cy.ranks(8, 13) is "-12211" | "-BBBB1"

    _ = same_call.send(releasing)
    expect [bo.ranks(8, 13), cy.ranks(8, 13)] == ["------", "-BBBB1"]
  })
}

// ## Several stages

test "of two challenges that share one stage, one is made whole and the other not at all" {
  play(() => {
    Lot { ann, bo, cy, .. } = lot()
    for it in ann + bo[..2] + cy[1..] { it.hold(9, 9) }
    racers: List<List<Producer>> = [bo[..2], cy[1..]]
    replies = simulate(only: [], () => {
      tasks.map_index(2, i => {
        racers[i][0].client.post_call(
          Server.challenges.make(shoot_of(racers[i].map(it => it.days(9, 9))))
        )
      })
    })

    wait(49h)
    expect replies.count(reply => reply.status() == 200) == 1
    expect [ann, bo, cy].map(who => who.map(it => it.ranks(9, 9)).join(""))
      == if replies[0].status() == 200 { ["--1", "BB-", "--2"] } else { ["1--", "2--", "-BB"] }
  })
}

test "if one stage is released as another is booked, the challenger gets nothing" {
  play(() => {
    Lot { ann, bo, cy, .. } = lot()
    for it in [bo[0], cy[1]] + ann { it.hold(9, 9) }
    id = ann[0].challenge_for(ann.map(it => it.days(9, 9)))
    releaser = each(0, 1)
    replies = simulate(only: [], () => {
      tasks.map_index(2, i => if i == releaser {
        bo[0].client.post_call(Server.challenges.release(id, bo[0].production_id))
      } else {
        cy[1].client.post_call(Server.holds.book(cy[1].days(9, 9)))
      })
    })

    wait(49h)
    expect ann.map(it => it.ranks(9, 9)).join("")
      == if replies[releaser].status() == 200 { "1-1" } else { "2-1" }
  })
}

test "the last release books every stage or none, even if the server crashes" {
  set_time_limit(5m)
  play(() => {
    (Lot { ann, cy, .. }, id) = the_shoot()
    same_call = cy[1].client.with_header("idempotency-key", "last-release")
    releasing = Server.challenges.release(id, cy[1].production_id)
    _ = simulate(() => same_call.post_call(releasing))
    expect ann.map(it => it.ranks(9, 15)).join(" ") is "1111--- --22222 ------1"
      | "BBBB--- --BBBBB ------B"

    _ = same_call.send(releasing)
    expect ann.map(it => it.ranks(9, 15)).join(" ") == "BBBB--- --BBBBB ------B"
  })
}

// ## Removing all of a production's holds

test "a booking that races with the removal either stays, or is refused" {
  play(() => {
    slate = the_slate()
    Lot { manager, ann, .. } = slate
    booker = each(0, 1)
    replies = simulate(only: [], () => {
      tasks.map_index(2, i => if i == booker {
        ann[1].client.post_call(Server.holds.book(ann[1].days(11, 12)))
      } else {
        manager.post_call(Server.holds.remove_all(ann[0].production_id))
      })
    })

    is_booked = replies[booker].status() == 200
    expect slate.ranks_of(ann)
      == ["------------", if is_booked { "--BB--------" } else { "------------" }, "-----------B"]
    expect slate.bo[1].ranks(11, 15) == if is_booked { "--111" } else { "11111" }
  })
}

test "of a challenge and a removal at once, just one is made" {
  play(() => {
    Lot { manager, ann, bo, .. } = the_slate()
    challenger = each(0, 1)
    replies = simulate(only: [], () => {
      tasks.map_index(2, i => if i == challenger {
        bo[1].client.post_call(Server.challenges.make(shoot_of([bo[1].days(11, 12)])))
      } else {
        manager.post_call(Server.holds.remove_all(ann[0].production_id))
      })
    })

    expect replies.count(reply => reply.status() == 200) == 1
    expect ann.map(it => it.ranks(9, 15)).join(" ")
      == if replies[challenger].status() == 200 {
        "2222--- --11111 ------1"
      } else {
        "------- ------- -------"
      }
  })
}

test "the holds go on every stage or on none, with their notices, even if the server crashes" {
  set_time_limit(5m)
  play(() => {
    Lot { manager, ann, bo, cy } = the_slate()
    same_call = manager.with_header("idempotency-key", "remove-all")
    removing = Server.holds.remove_all(ann[0].production_id)
    _ = simulate(() => same_call.post_call(removing))
    outcome = (ann.map(it => it.ranks(9, 15)).join(" "), told(bo[1], 2), told(cy[0]))
    expect outcome is ("2222--- --11111 ------1", "", "")
      | ("------- ------- -------", "moved_up Mar 11–15", "moved_up Mar 9–12")

    expect same_call.send(removing) == 10
    expect told(ann[0], 5) == "removed Mar 9–12, Mar 11–15 and Mar 15"
  })
}
