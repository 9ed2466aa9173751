// What a producer is mailed when their account is enabled again.
import tasks
import server/scenarios { checkpoint, kill, set_peer, start, wait }
import ./account { signed_in }
import ./challenge_cards
import ./challenges
import ./inbox { challenge_mail, links_to, mail_to, told }
import ./main { play }
import ./people { id_of }
import ./scenes { Cast, Producer, cast, lined_up, set_disabled }

with scenarios

// Ann is first for March 9–12, and is disabled. Bo then challenges her. This also gives its id.
fn challenged_while_disabled() -> (Cast, Text) {
  everyone = cast()
  everyone.ann.hold(9, 12)
  everyone.bo.hold(9, 12)
  set_disabled(everyone.manager, "ann", true)
  (everyone, everyone.bo.challenge(9, 12))
}

test "a producer who was challenged while disabled is mailed once they're enabled" {
  play(() => {
    (Cast { manager, ann, .. }, id) = challenged_while_disabled()
    since = checkpoint()
    wait(10m)
    for _ in 0..2 {
      set_disabled(manager, "ann", false)
      wait(1m)
      expect mail_to("ann", since) == [challenge_mail("Stage 1: Mar 9–12, 2027")]
    }

    expect links_to("ann", since)
      == ["https://app.example/holds/{ann.production_id}/{ann.stage_id}"]
    back = Producer { ..ann, client: signed_in("ann") }
    expect told(back) == "challenged Mar 9–12" and mail_to("bo", since).is_empty()
    back.confirm(id)
    expect back.ranks(9, 12) == "BBBB"
  })
}

test "each of their productions gets its own mail, with its own days" {
  play(() => {
    Cast { manager, ann, bo, .. } = cast()
    ann.hold(9, 10)
    ann.also_producing("Day Shift").hold(10, 12)
    bo.hold(9, 12)
    since = checkpoint()
    set_disabled(manager, "ann", true)
    _ = bo.challenge(9, 12)
    wait(10m)
    set_disabled(manager, "ann", false)
    wait(1m)
    expect mail_to("ann", since).sorted()
      == [challenge_mail("Stage 1: Mar 10–12, 2027"), challenge_mail("Stage 1: Mar 9–10, 2027")]
  })
}

test "they're mailed only the challenges that they can still answer" {
  play(() => {
    Cast { manager, ann, bo, cy } = cast(stages: 3)
    for it in [ann, bo] { it.hold(9, 12) }
    for it in [ann.on(2), cy.on(2)] { it.hold(16, 16) }
    since = checkpoint()
    set_disabled(manager, "ann", true)
    _ = bo.challenge(9, 12)
    manager.send(Server.challenges.call_off(cy.on(2).challenge(16, 16)))

    is_in_time = each(true, false)
    wait(if is_in_time { 24h } else { 48h + 5m })
    set_disabled(manager, "ann", false)
    wait(1m)
    expect mail_to("ann", since)
      == if is_in_time { [challenge_mail("Stage 1: Mar 9–12, 2027")] } else { [] }
    expect bo.ranks(9, 12) == if is_in_time { "2222" } else { "BBBB" }
  })
}

test "a challenge that was mailed before is mailed again, with the days that are still owed" {
  play(() => {
    Cast { manager, ann, cy, .. } = lined_up()
    _ = cy.challenge(9, 12)
    ann.release(9, 9)
    wait(1h)
    since = checkpoint()
    for is_disabled in [false, true, false] { set_disabled(manager, "ann", is_disabled) }
    wait(1m)
    expect mail_to("ann", since) == [challenge_mail("Stage 1: Mar 10, 2027")]
  })
}

test "if the mail is held up by the relay, it's sent once, and follows a takeover" {
  play(() => {
    Cast { manager, bo, cy, .. } = lined_up()
    set_peer("smtp", :down)
    since = checkpoint()
    id = cy.challenge(9, 12)
    for is_disabled in [true, false, true, false] { set_disabled(manager, "ann", is_disabled) }
    wait(1h)

    // Bo's takeover frees March 9, for which Cy makes a new challenge with a later deadline.
    bo.confirm(id)
    _ = cy.challenge(9, 9)
    set_peer("smtp", :ok)
    wait(30m)
    expect mail_to("ann", since).filter(it => it.starts_with("You've been challenged")).sorted()
      == [
        challenge_mail("Stage 1: Mar 10, 2027"),
        challenge_mail("Stage 1: Mar 9, 2027", "Wed Mar 03, 2027 at 10:00 UTC"),
      ]
  })
}

test "if the mail is held up until the challenge is over, it says so" {
  play(() => {
    (Cast { manager, .. }, id) = challenged_while_disabled()
    set_peer("smtp", :down)
    since = checkpoint()
    set_disabled(manager, "ann", false)
    manager.send(Server.challenges.call_off(id))
    set_peer("smtp", :ok)
    wait(30m)
    expect mail_to("ann", since).has(
      "You've been challenged | Stage 1: Mar 9–12, 2027 | Confirm or release these days before the deadline. This one has since been settled."
    )
  })
}

test "two requests at once to enable a producer send one mail" {
  play(() => {
    (Cast { manager, .. }, _) = challenged_while_disabled()
    (enabling, since) = (Server.people.set_disabled(id_of(manager, "ann"), false), checkpoint())
    _ = simulate(only: [], () => tasks.map_index(2, _ => manager.post_call(enabling)))
    wait(1m)
    expect mail_to("ann", since) == [challenge_mail("Stage 1: Mar 9–12, 2027")]
  })
}

test "a producer who is enabled is mailed, and keeps the deadline, even if the server crashes" {
  set_time_limit(5m)
  play(() => {
    (Cast { manager, .. }, _) = challenged_while_disabled()
    deadline = manager.send(Server.challenge_cards.open())[0].deadline
    wait(10m)
    (enabling, since) = (Server.people.set_disabled(id_of(manager, "ann"), false), checkpoint())
    _ = simulate(() => manager.post_call(enabling))
    kill()
    start([])
    wait(30m)

    // A crash just after the relay has taken a mail makes it go twice.
    is_disabled = manager.send(Server.people.list()).any(it => it.is_disabled)
    expect Set.of(mail_to("ann", since)).keys()
      == if is_disabled { [] } else { [challenge_mail("Stage 1: Mar 9–12, 2027")] }
    expect manager.send(Server.challenge_cards.open()).map(it => it.deadline) == [deadline]
  })
}
