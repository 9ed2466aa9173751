import calls { Edit }
import server/access_test { Customer }
import server/scenarios { anonymous, checkpoint }
import server/two_worlds
import ./account { mailed_code, signed_in }
import ./challenges
import ./holdings
import ./holds
import ./main { play }
import ./offers
import ./people { id_of, invited }
import ./productions { Title }
import ./reset
import ./scenes { Cast, Producer, add_stage, cast, producing }

// This fails if a producer can see or change what's another's, or use what's only for managers. It
// finds each export by itself.
test "each route keeps users apart" with scenarios {
  set_time_limit(5m)
  access_test.run(play, set_up_users, [
    :shared("/_calls/account/join"),
    :shared("/_calls/reset/*"),
    :shared_reply("/_calls/calendar/weeks"),
    :shared_input(
      "/_calls/holds/* /_calls/holdings/* /_calls/challenges/make /_calls/offers/*",
      "stage_id",
    ),
  ])
}

// This plays a scene twice, changing only a secret, and fails if any route then sends an outsider
// something different.
test "only a manager can tell what a producer's email address is" with scenarios {
  set_time_limit(5m)
  two_worlds.run(play, worlds => {
    (manager, bo) = (signed_in("manager"), invited("bo"))
    _ = worlds.secretly_either(
      owner: manager,
      outsiders: [bo, anonymous()],
      () => manager.post_call(Server.people.invite("Ann", "ann@example.com", :producer)),
      () => manager.post_call(Server.people.invite("Ann", "amy@example.com", :producer)),
    )
  })
}

test "a rival can't tell what a production is called" with scenarios {
  set_time_limit(5m)
  two_worlds.run(play, worlds => {
    Cast { ann, bo, .. } = cast(stages: 2)
    renaming_to_dune = Server.productions.rename(ann.production_id, Edit.of("Night Train", "Dune"))
    renaming_to_rivals =
      Server.productions.rename(ann.production_id, Edit.of("Night Train", "Red Harvest"))
    _ = worlds.secretly_either(
      owner: ann.client,
      outsiders: [bo.client, anonymous()],
      () => ann.client.post_call(renaming_to_dune),
      () => ann.client.post_call(renaming_to_rivals),
    )

    compete(ann, bo)
  })
}

test "a rival can't tell who is producing it" with scenarios {
  set_time_limit(5m)
  two_worlds.run(play, worlds => {
    (manager, bo, since) = (signed_in("manager"), invited("bo"), checkpoint())
    _ = worlds.secretly_either(
      owner: manager,
      outsiders: [bo],
      () => manager.post_call(Server.people.invite("Ann Okafor", "ann@example.com", :producer)),
      () => manager.post_call(Server.people.invite("Ann Lee", "ann@example.com", :producer)),
    )

    anonymous().send(Server.reset.set_password(mailed_code("ann", since), "a-password"))
    stage_ids = ["Stage 1", "Stage 2"].map(name => add_stage(manager, name))
    compete(
      producing(signed_in("ann"), "Night Train", stage_ids),
      producing(bo, "Red Harvest", stage_ids),
    )
  })
}

// Each challenges the other, on one stage and on two, so that Bo has bars, cards and notices that
// are about Ann.
fn compete(ann: Producer, bo: Producer) {
  ann.hold(8, 12)
  bo.hold(8, 16)
  ann.hold(15, 16)
  ann.book(8, 8)
  bo.release(9, 9)
  ann.confirm(bo.challenge(10, 10))
  bo.give_way(ann.challenge(15, 15))
  _ = (bo.challenge(11, 11), ann.challenge(16, 16))
  (anns, bos) = (ann.on_each([1, 2]), bo.on_each([1, 2]))
  for it in anns + bos { it.hold(20, 20) }
  for it in bos + anns { it.hold(21, 21) }
  _ = bo.challenge_for(bos.map(it => it.days(20, 20)))
  _ = ann.challenge_for(anns.map(it => it.days(21, 21)))
  _ = bo.client.send(Server.offers.for_days(bo.days(8, 17)))
  _ = bo.client.post_call(Server.holdings.one(ann.production_id, ann.stage_id))
}

// This is called for each of two producers, on one server.
fn set_up_users(name: Str) -> Customer {
  (producer, signed_out, manager) = (invited(name), invited("old-{name}"), signed_in("manager"))
  expect signed_out.post("/_calls/sign_out", "").status() == 204
  leaver = invited("left-{name}", :manager)
  leaver_id = id_of(manager, "left-{name}")
  _ = invited("new-{name}")
  manager.send(Server.people.set_role(id_of(manager, "new-{name}"), :manager))
  film = producing(producer, "Untitled {name}", [add_stage(manager, "Stage {name.size}")])
  renaming = Edit<Title>.of("Untitled {name}", "The {name}")
  _ = producer.send(Server.productions.rename(film.production_id, renaming))
  _ = producer.send(Server.offers.for_days(film.days(8, 12)))
  film.hold(8, 12)
  film.release(8, 8)
  film.book(9, 10)
  manager.send(Server.holds.cancel_booking(film.days(10, 10)))
  manager.send(Server.holds.remove(film.days(11, 11)))

  rival = producing(invited("rival-{name}"), "Against {name}", film.stage_ids)
  film.hold(20, 21)
  rival.hold(20, 23)
  film.hold(22, 23)
  film.confirm(rival.challenge(20, 20))
  film.give_way(rival.challenge(21, 21))
  manager.send(Server.challenges.call_off(film.challenge(22, 22)))
  _ = film.challenge(23, 23)

  (shelved, unfunded) =
    (film.also_producing("Shelved {name}"), film.also_producing("Unfunded {name}"))

  for it in [copy shelved, unfunded] { it.hold(25, 26) }
  _ = manager.send(Server.holds.remove_all(shelved.production_id))
  Customer {
    people: [producer, rival.client],
    staff: [copy manager],
    staff_only: [
      "/_calls/ledger/*", "/_calls/people/*", "/_calls/stages/*", "/_calls/studio/*",
      "/_calls/challenges/call_off", "/_calls/holds/remove", "/_calls/holds/cancel_booking",
      "/_calls/holds/removable", "/_calls/holds/remove_all",
    ],
    refused: [(signed_out, "/_calls/account/me")],
    leavers: [(leaver, manager.new_call(Server.people.set_disabled(leaver_id, true)))],
  }
}
