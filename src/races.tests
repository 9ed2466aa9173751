// Several people act at once, or the server fails partway.
import tasks
import server/scenarios { wait }
import ./challenges
import ./holds
import ./main { play }
import ./scenes { Cast, cast, lined_up, producing, shoot_of }

with scenarios

test "five productions race for the same days, and three get ranks one to three" {
  play(() => {
    Cast { ann, bo, cy, .. } = cast()
    sequels = [copy ann, copy bo].map(it => producing(it.client, "The sequel", it.stage_id))
    racers = sequels + [ann, bo, cy]
    replies = simulate(only: [], () => {
      tasks.map_index(
        racers.size,
        i => racers[i].client.post_call(Server.holds.place(racers[i].days(8, 10))),
      )
    })

    expect replies.count(reply => reply.status() == 200) == 3
    expect racers.map(it => it.ranks(8, 10)).sorted() == ["---", "---", "111", "222", "333"]
  })
}

test "of two challenges for one day at once, just one is made" {
  play(() => {
    Cast { bo, cy, .. } = lined_up()
    racers = [bo, cy]
    replies = simulate(only: [], () => {
      tasks.map_index(2, i => racers[i].client.post_call(Server.challenges.make(shoot_of([
        racers[i].days(10, 10),
      ]))))
    })

    wait(49h)
    expect replies.count(reply => reply.status() == 200) == 1
    for i, racer in racers {
      expect racer.ranks(10, 10) == if replies[i].status() == 200 { "B" } else { "-" }
    }
  })
}

test "if the first and second holds confirm at once, the challenger gets nothing" {
  play(() => {
    Cast { ann, bo, cy, .. } = lined_up()
    id = cy.challenge(10, 12)
    racers = if each(true, false) { [copy ann, copy bo] } else { [copy bo, copy ann] }
    _ = simulate(only: [], () => {
      tasks.map_index(
        2,
        i => racers[i].client.post_call(Server.challenges.confirm(id, racers[i].production_id)),
      )
    })

    wait(49h)
    expect [ann.ranks(8, 13), bo.ranks(8, 13), cy.ranks(8, 13)] == ["11B---", "---1--", "-2-211"]
  })
}

test "the last release books all of the days or none, even if the server crashes" {
  set_time_limit(5m)
  play(() => {
    Cast { ann, bo, cy, .. } = lined_up()
    id = cy.challenge(9, 12)
    ann.give_way(id)
    same_call = bo.client.with_header("idempotency-key", "last-release")
    releasing = Server.challenges.release(id, bo.production_id)
    _ = simulate(() => same_call.post_call(releasing))
    expect cy.ranks(8, 13) is "-12211" | "-BBBB1"

    _ = same_call.send(releasing)
    expect [bo.ranks(8, 13), cy.ranks(8, 13)] == ["------", "-BBBB1"]
  })
}
