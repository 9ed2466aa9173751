import server/scenarios { checkpoint, kill, set_peer, start, wait }
import ./challenges
import ./inbox { challenge_mail, let_off_mail, links_to, mail_to, still_owing_mail }
import ./main { play }
import ./scenes { Cast, lined_up }

with scenarios

test "those ahead are mailed the deadline and a link, but no title" {
  play(() => {
    Cast { ann, cy, .. } = lined_up()
    since = checkpoint()
    _ = cy.challenge(9, 12)
    wait(1m)
    expect ["ann", "bo", "cy"].map(name => mail_to(name, since).size) == [1, 1, 0]
    expect mail_to("ann", since) == [challenge_mail("Stage 1: Mar 9–10, 2027")]
    expect links_to("ann", since)
      == ["https://app.example/holds/{ann.production_id}/{ann.stage_id}"]
    for title in ["Moonfall", "Night Train"] { expect since.places_reached(title).is_empty() }
  })
}

test "a challenge is still mailed if the server is killed just after it" {
  play(() => {
    Cast { cy, .. } = lined_up()
    since = checkpoint()
    _ = cy.challenge(9, 12)
    kill()
    start([])
    wait(15m)
    expect not mail_to("ann", since).is_empty()
  })
}

test "someone who is let off one day by a takeover is told to answer for the other" {
  play(() => {
    Cast { bo, cy, .. } = lined_up()
    id = cy.challenge(9, 12)
    wait(1h)
    since = checkpoint()
    bo.confirm(id)
    wait(1m)
    expect mail_to("ann", since).last()
      == still_owing_mail("Stage 1: Mar 9, 2027", "Stage 1: Mar 10, 2027")
  })
}

test "someone who is let off every day is told that no answer is needed" {
  play(() => {
    Cast { manager, cy, .. } = lined_up()
    id = cy.challenge(9, 12)
    wait(1h)
    since = checkpoint()
    manager.send(Server.challenges.call_off(id))
    wait(1m)
    expect mail_to("ann", since) == [let_off_mail("Stage 1: Mar 9–10, 2027")]
  })
}

test "someone who is let off is told of their nearest deadline, whichever production has it" {
  play(() => {
    Cast { manager, ann, cy, .. } = lined_up()
    for it in [ann.also_producing("Day Shift"), cy] { it.hold(20, 20) }
    _ = cy.challenge(20, 20)
    wait(1h)
    (_, id) = (cy.challenge(9, 9), cy.challenge(10, 10))
    wait(1m)
    since = checkpoint()
    manager.send(Server.challenges.call_off(id))
    wait(1m)
    expect mail_to("ann", since)
      == [still_owing_mail("Stage 1: Mar 10, 2027", "Stage 1: Mar 20, 2027")]
  })
}

test "a challenge's mail that's held up gives the deadline that its days have by then" {
  play(() => {
    Cast { manager, cy, .. } = lined_up()
    set_peer("smtp", :down)
    since = checkpoint()
    manager.send(Server.challenges.call_off(cy.challenge(9, 12)))
    wait(1h)
    _ = cy.challenge(10, 10)
    set_peer("smtp", :ok)
    wait(30m)
    expect mail_to("ann", since)
      .has(challenge_mail("Stage 1: Mar 9–10, 2027", "Wed Mar 03, 2027 at 10:00 UTC"))
  })
}
