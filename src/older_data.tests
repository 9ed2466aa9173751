// What earlier releases saved has to go on working.
import test_tabs { css }
import server/backend
import server/saved_state { Tx }
import server/scenarios { checkpoint, kill, start, wait }
import ./account { signed_in }
import ./challenge_cards
import ./challenges
import ./day { Contest, Day, Holder, holder }
import ./holds { Choice }
import ./inbox { challenge_mail, mail_to }
import ./main { play_from }
import ./model { first_midnight }
import ./notices
import ./productions
import ./roles { Role }
import ./scenes { Producer, march, shoot_of }
import ./schedule
import ./stages
import ./state { Challenge, Hold, Production, Stage, State }
import ./two_places { over_the_limit }

// ## Folders that they wrote
// Each folder in older_data/ was left by a scene on an earlier release, so never change its files.

fn play_on(folder: [(Str, [u8])], scene: fn()) {
  [("state.0", first), ("state.1", second)] = folder else panic("a data folder has two files")
  play_from([("data/state.0", first), ("data/state.1", second)], scene)
}

// Signs these people in, and gives all of their productions.
fn back_next_day(names: [Str]) -> List<Producer> {
  // Every scene numbers its requests alike, so any sooner they'd be taken for retries.
  wait(25h)
  stage_ids = signed_in("manager").send(Server.stages.list()).map(it => it.id)
  names.flat_map(name => {
    client = signed_in(name)
    client.send(Server.productions.mine()).map(it => {
      Producer { client, production_id: it.id, stage_id: stage_ids[0], stage_ids }
    })
  })
}

// This is from when a challenge could only be on one stage. After `lined_up`, the scene was:
//
//     manager.send(Server.challenges.call_off(bo.challenge(10, 11)))
//     ann.give_way(cy.challenge(9, 12))
const one_stage_challenges = embed "older_data/one_stage_challenges/"

test "past challenges and notices still have their stage and days" with scenarios, test_tabs {
  play_on(one_stage_challenges, () => {
    tab = signed_in("ann").open_tab("/challenges")
    expect tab.texts(css(".ended small, .ended .badge"))
      == ["Stage 1 · Mar 10, 2027", "Called off by the studio"]
    tab.visit("/activity")
    expect tab.texts(css("li strong")) == [
      "Days released",
      "You've been challenged",
      "No answer needed",
      "You've been challenged",
      "Hold placed",
    ]
    expect tab.texts(css("li small"))
      == ["9–10", "9–10", "10", "10", "8–10"].map(it => "Night Train on Stage 1 · Mar {it}, 2027")
  })
}

test "an open challenge runs on, to an answer or to its deadline" with scenarios, test_tabs {
  play_on(one_stage_challenges, () => {
    [bo, cy] = back_next_day(["bo", "cy"]) else never
    expect signed_in("manager").open_tab("/challenges").texts(css(".challenge li > *"))
      == ["Night Train", "Released", "Red Harvest", "Yet to answer for Mar 10–11, 2027"]
    if each(true, false) {
      tab = bo.open_hold()
      tab.click("Release for Red Harvest")
      tab.click("Give way")
    } else {
      wait(49h)
    }

    kill()
    start([])
    expect [bo.ranks(8, 13), cy.ranks(8, 13)] == ["------", "-BBBB1"]
  })
}

// This is from before the limit of two places. After `cast`, Ann's Night Train, Day Shift and Late
// Show each held March 9.
const three_places = embed "older_data/three_places/"

test "three places that are already saved stay, but one that's released can't be taken back"
    with scenarios {
  play_on(three_places, () => {
    everyone = back_next_day(["ann", "bo"])
    [_, day_shift, _, bo] = everyone else never
    expect everyone.map(it => it.ranks(9, 9)) == ["1", "2", "3", "-"]
    day_shift.release(9, 9)
    expect day_shift.hold(9, 9) fails e and e.message == over_the_limit(9)
    bo.hold(9, 9)
    expect everyone.map(it => it.ranks(9, 9)) == ["1", "-", "2", "3"]
  })
}

test "a day with three places of one producer can be part of a challenge, and be booked"
    with scenarios {
  play_on(three_places, () => {
    everyone = back_next_day(["ann", "bo"])
    [night_train, _, _, bo] = everyone else never
    bo.hold(10, 10)
    night_train.hold(10, 10)
    bo.give_way(night_train.challenge(9, 10))
    expect everyone.map(it => it.ranks(9, 10)) == ["BB", "--", "--", "--"]
  })
}

test "the third of three saved places is told of both that are ahead of it, if it challenges"
    with scenarios {
  play_on(three_places, () => {
    everyone = back_next_day(["ann", "bo"])
    expect everyone[2].challenge(9, 9) fails e
      and e.message.starts_with(
        "Your own Night Train is ahead on Mar 9, 2027. Your own Day Shift is ahead on Mar 9, 2027."
      )
  })
}

// This has a mail waiting in each queue: Bo's notice, and the one that enabling Ann sent her. After
// `lined_up`, the relay went down, and the scene was:
//
//     _ = cy.challenge(9, 12)
//     for is_disabled in [true, false] { set_disabled(manager, "ann", is_disabled) }
//     kill()
const queued_mail = embed "older_data/queued_mail/"

test "mail that an earlier release queued is still sent" with scenarios {
  play_on(queued_mail, () => {
    since = checkpoint()
    wait(30m)
    expect mail_to("ann", since) == [challenge_mail("Stage 1: Mar 9–10, 2027")]
    expect mail_to("bo", since) == [challenge_mail("Stage 1: Mar 10–11, 2027")]
  })
}

// ## Rows that they could write
// No mutation can save these now, and no folder has them. So these tests write the rows by hand,
// and call the mutations with no server.

const sequel = Holder { production_id: "ann's sequel", producer_id: "ann" }
const deadline = first_midnight + 48h

// Gives a studio with this line on March 9.
fn state_with_line(line: [Holder]) -> State {
  var db = state.empty()
  db.stages.put("1", Stage { name: "Stage 1", area: 900, features: "" })
  for it in line {
    db.put_production(it, Production { title: it.production_id })
  }

  db.days.put(("1", march(9)), Day { line })
  db
}

// The same, with the challenge "old" by the last in line.
fn state_with_challenge(line: [Holder]) -> State {
  var db = state_with_line(line)
  wanted = Hold.of(line[line.size - 1], [("1", march(9))])
  contest = Contest { challenge_id: "old", challenger: wanted.holder, deadline }
  db.days.put(("1", march(9)), Day { line, status: :challenged(contest) })
  db.challenges.put("old", Challenge { wanted, asked: schedule.holds_ahead(db, wanted), deadline })
  db
}

// Makes a change as the store would, with its notices and its rules.
fn changed(before: State, take tx: Tx, make_change: fn(edit State, edit Tx)) -> State {
  var after = copy before
  make_change(edit after, edit tx)
  notices.add_for_change(before, edit after, edit tx)
  saved_state.run_rules(before, after, edit tx)
  expect tx.broken_rule is none
  after
}

fn tx_of(name: Str, role: Role = :producer) -> Tx {
  saved_state.fake_tx(name, first_midnight, role.rank())
}

test "a producer on both sides of a challenge gets a card for each production" {
  after = changed(state_with_challenge([holder("ann"), sequel]), tx_of("ann"), (db, tx) => {
    _ = challenges.release(edit db, edit tx, "old", "ann's film")
  })

  expect challenge_cards.ended(backend.fake_user("ann"), after, tx_of("ann").now)
      .map(card => card.production_id)
    == ["ann's sequel", "ann's film"]
}

test "a challenge from behind the producer's own production runs on to its deadline" {
  released = changed(
    state_with_challenge([holder("bo"), holder("ann"), sequel]),
    tx_of("bo"),
    (db, tx) => { _ = challenges.release(edit db, edit tx, "old", "bo's film") },
  )

  settled = changed(
    released,
    saved_state.fake_tx("", deadline),
    (db, tx) => challenges.settle(edit db, edit tx, "old"),
  )
  expect settled.day("1", march(9)).is_booked_for(sequel)
}

test "a manager who already has a day can release it, book it or challenge for it" {
  (line, choice) = (
    [holder("ann"), holder("bo")],
    Choice { production_id: "ann's film", stage_id: "1", dates: [march(9)] },
  )
  released = changed(
    state_with_line(line),
    tx_of("ann", :manager),
    (db, tx) => holds.release(edit db, edit tx, choice),
  )
  expect released.day("1", march(9)).line == [holder("bo")]

  booked = changed(
    state_with_line(line),
    tx_of("ann", :manager),
    (db, tx) => holds.book(edit db, edit tx, choice),
  )
  expect booked.day("1", march(9)).is_booked_for(holder("ann"))

  challenging = changed(state_with_line(line.reversed()), tx_of("ann", :manager), (db, tx) => {
    _ = challenges.make(backend.fake_user("ann"), edit db, edit tx, shoot_of([choice]))
  })

  expect challenging.day("1", march(9)).is_challenger(holder("ann"))
}

test "a challenger is told that it lost, even to a producer who has since been made a manager" {
  after = changed(
    state_with_challenge([holder("ann"), holder("cy")]),
    tx_of("ann", :manager),
    (db, tx) => {
      _ = challenges.confirm(backend.fake_user("ann"), edit db, edit tx, "old", "ann's film")
    },
  )

  expect after.notices.all().under("cy").values().map(it => (it.what.name, it.hold.keys()))
    == [("lost", [("1", march(9))])]
}
