// What becomes of a producer's challenges when their account is disabled.
import tasks
import test_tabs { css }
import server/scenarios { checkpoint, wait }
import ./account { signed_in }
import ./activity
import ./challenge_cards
import ./challenges
import ./inbox { mail_to, told_by_stage }
import ./main { play }
import ./people { id_of }
import ./scenes { Cast, Producer, cast, lined_up, set_disabled, shoot_of }

with scenarios

fn latest_news(producer: Producer) -> Text {
  copy producer.client.send(Server.activity.list(none)).entries[0].what.name
}

test "disabling a challenger calls the challenge off for good, and a release stands"
    with test_tabs {
  play(() => {
    Cast { manager, bo, cy, .. } = cast()
    bo.hold(9, 10)
    cy.hold(9, 10)
    _ = cy.challenge(9, 10)
    bo.release(9, 9)
    wait(1m)
    since = checkpoint()
    set_disabled(manager, "cy", true)
    expect bo.client.open_tab("/challenges").texts(css(".ended .badge"))
      == ["Called off by the studio"]
    wait(1m)
    expect latest_news(bo) == "let_off" and mail_to("bo", since).size == 1

    set_disabled(manager, "cy", false)
    back = Producer { ..cy, client: signed_in("cy") }
    expect latest_news(back) == "called_off" and back.ranks(9, 10) == "12"
    wait(49h)
    expect [bo.ranks(9, 10), back.ranks(9, 10)] == ["-1", "12"]
  })
}

test "a challenge goes on if it was only put to them, or has been taken over from them" {
  play(() => {
    Cast { manager, ann, bo, cy } = cast()
    for producer in [bo, copy ann, copy cy] { producer.hold(9, 9) }
    ann.confirm(cy.challenge(9, 9))
    set_disabled(manager, "cy", true)
    set_disabled(manager, "bo", true)
    expect manager.send(Server.challenge_cards.open()).map(it => it.production_id)
      == [ann.production_id]
    wait(48h + 1s)
    expect ann.ranks(9, 9) == "B"
  })
}

test "the challenges that are called off share a notice only if they have the very same stages" {
  play(() => {
    Cast { manager, ann, bo, .. } = cast(stages: 2)
    for it in bo.on_each([1, 2]) + ann.on_each([1, 2]) { it.hold(9, 12) }
    _ = (ann.challenge(9, 9), ann.challenge(11, 11))
    _ = ann.challenge_for([ann.days(12, 12), ann.on(2).days(12, 12)])
    set_disabled(manager, "ann", true)
    expect told_by_stage(bo, 5)
      == "let_off Mar 9, Mar 11 on Stage 1; let_off Mar 12 on Stage 1 and Mar 12 on Stage 2"
  })
}

test "the manager is told first, and can think again" with test_tabs {
  play(() => {
    Cast { manager, cy, .. } = lined_up()
    _ = cy.challenge(9, 12)
    office = manager.open_tab("/people")
    office.click("Disable cy@example.com")
    expect office.has_text(css("dialog"), "Any open challenge that they've made will be called off")
    office.click("Cancel")
    expect cy.client.send(Server.challenge_cards.open()).size == 1

    office.click("Disable cy@example.com")
    office.click("Disable them")
    expect manager.send(Server.challenge_cards.open()).is_empty()
    office.click("Enable cy@example.com")
    expect not office.is_visible("Disabled")
  })
}

test "a challenge that's on its way when its producer is disabled is refused" {
  play(() => {
    Cast { manager, cy, .. } = lined_up()
    slow = cy.client.with_slow_body(4s)
    replies = tasks.map_index(2, i => {
      if i == 0 {
        return slow.post_call(Server.challenges.make(shoot_of([cy.days(9, 12)]))).status()
      }

      wait(1s)
      set_disabled(manager, "cy", true)
      200
    })

    // The store tells a write whose session has just ended to try again.
    expect replies == [503, 200]
    expect cy.challenge(9, 12) fails e and e.kind is :signed_out
    expect manager.send(Server.challenge_cards.open()).is_empty()
  })
}

test "the account and its challenges end in one step, even if the server crashes" {
  set_time_limit(5m)
  play(() => {
    Cast { manager, cy, .. } = lined_up()
    _ = (cy.challenge(9, 9), cy.challenge(10, 12))
    disabling = Server.people.set_disabled(id_of(manager, "cy"), true)
    _ = simulate(() => manager.post_call(disabling))
    is_disabled = manager.send(Server.people.list()).any(it => it.is_disabled)
    expect manager.send(Server.challenge_cards.open()).size == if is_disabled { 0 } else { 2 }
  })
}
