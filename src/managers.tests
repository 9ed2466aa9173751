// Nobody is in line while they can see, and remove, the others who are.
import tasks
import test_tabs { css }
import server/scenarios { wait }
import ./account { signed_in }
import ./holds
import ./main { play }
import ./offers
import ./people { id_of }
import ./roles { Role }
import ./scenes { Cast, Producer, cast, lined_up }

with scenarios

fn make_ann(role: Role) {
  manager = signed_in("manager")
  manager.send(Server.people.set_role(id_of(manager, "ann"), role))
}

const has_days =
  "They can't be a manager while a production of theirs holds or is booked for a day from today on."

const has_challenge =
  "They can't be a manager while a production of theirs has a part in an open challenge."

const may_not_hold = "A manager can't place a hold."

test "a producer becomes a manager only once her days have passed, and then can't hold" {
  play(() => {
    Cast { ann, bo, .. } = cast()
    bo.hold(9, 9)
    ann.hold(9, 9)
    expect make_ann(:manager) fails e and e.message == has_days
    ann.release(9, 9)
    ann.hold(20, 20)
    ann.book(20, 20)
    expect make_ann(:manager) fails e and e.message == has_days

    wait(24h * 19 + 14h + 59m)  // until the last minute of March 20
    expect make_ann(:manager) fails e and e.message == has_days
    wait(1m)
    make_ann(:manager)
    later = Producer { ..ann, client: signed_in("ann") }
    expect later.hold(25, 25) fails e and e.message == may_not_hold
    expect later.client.send(Server.offers.for_days(later.days(25, 25))) fails e
      and e.message == may_not_hold

    make_ann(:producer)
    later.hold(25, 25)
    expect later.ranks(25, 25) == "1"
  })
}

test "she has a part in a challenge until it ends, even if she has released her days"
    with test_tabs {
  play(() => {
    Cast { manager, ann, bo, cy } = lined_up()
    id = cy.challenge(9, 12)
    ann.release(8, 10)
    office = manager.open_tab("/people")
    office.click("Make ann@example.com manager")
    office.click("Make them a manager")
    expect office.is_visible(has_challenge) and office.is_visible("producer · ann@example.com")
    bo.give_way(id)
    make_ann(:manager)
  })
}

test "a hold that's on its way when she's made a manager is refused" {
  play(() => {
    Cast { ann, .. } = cast()
    slow = ann.client.with_slow_body(4s)
    replies = tasks.map_index(2, i => {
      if i == 0 {
        return slow.post_call(Server.holds.place(ann.days(9, 9))).status()
      }

      wait(1s)
      make_ann(:manager)
      200
    })

    expect replies == [403, 200] and ann.ranks(9, 9) == "-"
  })
}

test "no screen offers a manager a hold, even one that was open before" with test_tabs {
  play(() => {
    Cast { ann, .. } = cast()
    (calendar, mine) = (ann.client.open_tab("/"), ann.client.open_tab("/holds"))
    calendar.click("Place a hold")
    expect mine.is_visible("Pencil some in on the calendar.")
    make_ann(:manager)
    wait(5s)
    expect calendar.count(css("dialog")) == 0 and not calendar.is_visible("Place a hold")
    expect not mine.is_visible("Pencil some in on the calendar.")
  })
}
