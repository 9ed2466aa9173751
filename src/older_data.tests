// An earlier release could save what no mutation can now, and that has to go on working. No scene
// can get there, so these write the rows by hand, and call the mutations with no server.
import server/backend
import server/saved_state { Tx }
import ./challenge_cards
import ./challenges
import ./day { Contest, Day, Holder, holder }
import ./holds { Choice }
import ./model { first_midnight }
import ./notices
import ./roles { Role }
import ./scenes { march, shoot_of }
import ./schedule
import ./state { Challenge, Hold, Production, Stage, State }

const sequel = Holder { production_id: "ann's sequel", producer_id: "ann" }
const deadline = first_midnight + 48h

// Gives a studio with this line on March 9.
fn lined_up(line: [Holder]) -> State {
  var db = state.empty()
  db.stages.put("1", Stage { name: "Stage 1", area: 900, features: "" })
  for it in line {
    db.put_production(it, Production { title: it.production_id })
  }

  db.days.put(("1", march(9)), Day { line })
  db
}

// The same, with the challenge "old" by the last in line.
fn challenged(line: [Holder]) -> State {
  var db = lined_up(line)
  wanted = Hold.of(line[line.size - 1], [("1", march(9))])
  contest = Contest { challenge_id: "old", challenger: wanted.holder, deadline }
  db.days.put(("1", march(9)), Day { line, status: :challenged(contest) })
  db.challenges.put("old", Challenge { wanted, asked: schedule.holds_ahead(db, wanted), deadline })
  db
}

// Makes a change as the store would, with its notices and its rules.
fn changed(before: State, take tx: Tx, make_change: fn(edit State, edit Tx)) -> State {
  var after = copy before
  make_change(edit after, edit tx)
  notices.add_for_change(before, edit after, edit tx)
  saved_state.run_rules(before, after, edit tx)
  expect tx.broken_rule is none
  after
}

fn tx_of(name: Str, role: Role = :producer) -> Tx {
  saved_state.fake_tx(name, first_midnight, role.rank())
}

test "a producer on both sides of a challenge gets a card for each production" {
  after = changed(challenged([holder("ann"), sequel]), tx_of("ann"), (db, tx) => {
    _ = challenges.release(edit db, edit tx, "old", "ann's film")
  })

  expect challenge_cards.ended(backend.fake_user("ann"), after, tx_of("ann").now)
      .map(card => card.production_id)
    == ["ann's sequel", "ann's film"]
}

test "a challenge from behind the producer's own production runs on to its deadline" {
  released = changed(challenged([holder("bo"), holder("ann"), sequel]), tx_of("bo"), (db, tx) => {
    _ = challenges.release(edit db, edit tx, "old", "bo's film")
  })

  settled = changed(
    released,
    saved_state.fake_tx("", deadline),
    (db, tx) => challenges.settle(edit db, edit tx, "old"),
  )
  expect settled.day("1", march(9)).is_booked_for(sequel)
}

test "a manager who already has a day can release it, book it or challenge for it" {
  (line, choice) = (
    [holder("ann"), holder("bo")],
    Choice { production_id: "ann's film", stage_id: "1", dates: [march(9)] },
  )
  released = changed(
    lined_up(line),
    tx_of("ann", :manager),
    (db, tx) => holds.release(edit db, edit tx, choice),
  )
  expect released.day("1", march(9)).line == [holder("bo")]

  booked = changed(
    lined_up(line),
    tx_of("ann", :manager),
    (db, tx) => holds.book(edit db, edit tx, choice),
  )
  expect booked.day("1", march(9)).is_booked_for(holder("ann"))

  challenging = changed(lined_up(line.reversed()), tx_of("ann", :manager), (db, tx) => {
    _ = challenges.make(backend.fake_user("ann"), edit db, edit tx, shoot_of([choice]))
  })

  expect challenging.day("1", march(9)).is_challenger(holder("ann"))
}

test "a challenger is told that it lost, even to a producer who has since been made a manager" {
  after = changed(challenged([holder("ann"), holder("cy")]), tx_of("ann", :manager), (db, tx) => {
    _ = challenges.confirm(backend.fake_user("ann"), edit db, edit tx, "old", "ann's film")
  })

  expect after.notices.all().under("cy").values().map(it => (it.what.name, it.hold.keys()))
    == [("lost", [("1", march(9))])]
}
