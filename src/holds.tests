import test_tabs
import server/scenarios { anonymous, wait }
import ./main { play }
import ./scenes { Cast, Producer, cast, march }

with scenarios

test "a hold that can't have one of its days gets none of them" {
  play(() => {
    Cast { ann, bo, cy, .. } = cast()
    for producer in [copy ann, bo, cy] { producer.hold(10, 10) }
    sequel = ann.also_producing("Night Train II")
    expect sequel.hold(8, 12) fails e and e.message == "Mar 10, 2027 already has three holds."
    sequel.hold(8, 9)
    expect sequel.hold(9, 9) fails e and e.message == "This production already holds Mar 9, 2027."
  })
}

test "the first in line can book, which ends the holds behind it" {
  play(() => {
    Cast { ann, bo, cy, .. } = cast()
    for producer in [copy ann, copy bo, copy cy] { producer.hold(8, 9) }
    expect bo.book(8, 9) fails e and e.message.starts_with("Another production is ahead on Mar 8")
    ann.release(8, 9)
    bo.book(8, 9)
    expect cy.book(8, 9) fails e and e.message == "Mar 8, 2027 is already booked."
    expect ann.hold(9, 10) fails e and e.message == "Mar 9, 2027 is already booked."
    expect bo.release(8, 9) fails e and e.message == "Mar 8, 2027 is already booked."
  })
}

test "a day can be held from three years ahead until it's over" {
  play(() => {
    Cast { ann, .. } = cast()
    ann.hold(1, 2)
    last = march(1).plus_days(1_096) else never
    ann.client.send(Server.holds.place(Choice { ..ann.days(1, 1), dates: [last, last] }))
    too_far = Choice { ..ann.days(1, 1), dates: [last.plus_days(1) else never] }
    expect ann.client.send(Server.holds.place(too_far)) fails e
      and e.message == "The calendar is only open three years ahead."

    wait(15h)
    expect ann.book(1, 2) fails e and e.message == "Mar 1, 2027 has already passed."
    ann.book(2, 2)
  })
}

test "a closed stage takes no new holds, but those that it has still stand" {
  play(() => {
    Cast { manager, ann, .. } = cast()
    ann.hold(8, 9)
    manager.send(Server.stages.set_closed(ann.stage_id, true))
    expect ann.hold(10, 10) fails e and e.message == "Stage 1 is closed to new holds."
    ann.book(8, 9)
  })
}

test "nobody else can hold, release or book for a production" {
  play(() => {
    Cast { manager, ann, bo, .. } = cast()
    ann.hold(8, 9)
    (held, free) = (ann.days(8, 9), ann.days(10, 10))
    for call in [Server.holds.place(free), Server.holds.release(held), Server.holds.book(held)] {
      expect bo.client.send(call) fails e and e.message == "That isn't one of your productions."
      expect manager.send(call) fails e and e.message == "That isn't one of your productions."
      expect anonymous().send(call) fails e and e.kind is :signed_out
    }
  })
}

test "a manager removes a hold and cancels a booking" with test_tabs {
  play(() => {
    Cast { manager, ann, bo, .. } = cast()
    ann.hold(8, 10)
    ann.book(8, 8)
    bo.hold(9, 10)
    tab = Producer { ..ann, client: manager }.open_hold()
    tab.click("Remove the hold on 2 days")
    tab.click("Remove")
    expect ann.ranks(8, 10) == "B--" and bo.ranks(8, 10) == "-11"
    tab.click("Cancel the booking of 1 day")
    tab.click("Cancel the booking")
    bo.hold(8, 8)
    expect ann.ranks(8, 10) == "---" and bo.ranks(8, 10) == "111"
  })
}

test "removing a hold can't cancel a booking that was made meanwhile, and nor can a producer" {
  play(() => {
    Cast { manager, ann, bo, .. } = cast()
    ann.hold(8, 9)
    ann.book(9, 9)
    expect manager.send(Server.holds.remove(ann.days(8, 9))) fails e
      and e.message == "Mar 9, 2027 is already booked."
    expect ann.client.send(Server.holds.cancel_booking(ann.days(9, 9))) fails e
      and e.kind is :forbidden
    expect bo.client.send(Server.holds.remove(ann.days(8, 8))) fails e and e.kind is :forbidden
    expect ann.ranks(8, 9) == "1B"
  })
}
