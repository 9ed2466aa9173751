import server/scenarios { checkpoint, kill, start, wait }
import ./challenges
import ./inbox { challenge_mail, let_off_mail, links_to, mail_to, still_owing_mail }
import ./main { play }
import ./scenes { Cast, lined_up }

with scenarios

test "those ahead are mailed the deadline and a link, but no title" {
  play(() => {
    Cast { ann, cy, .. } = lined_up()
    since = checkpoint()
    _ = cy.challenge(9, 12)
    wait(1m)
    expect ["ann", "bo", "cy"].map(name => mail_to(name, since).size) == [1, 1, 0]
    expect mail_to("ann", since) == [challenge_mail("Stage 1: Mar 9–10, 2027")]
    expect links_to("ann", since)
      == ["https://app.example/holds/{ann.production_id}/{ann.stage_id}"]
    for title in ["Moonfall", "Night Train"] { expect since.places_reached(title).is_empty() }
  })
}

test "a challenge is still mailed if the server is killed just after it" {
  play(() => {
    Cast { cy, .. } = lined_up()
    since = checkpoint()
    _ = cy.challenge(9, 12)
    kill()
    start([])
    wait(15m)
    expect not mail_to("ann", since).is_empty()
  })
}

test "someone who is let off one day by a takeover is told to answer for the other" {
  play(() => {
    Cast { bo, cy, .. } = lined_up()
    id = cy.challenge(9, 12)
    wait(1h)
    since = checkpoint()
    bo.confirm(id)
    wait(1m)
    expect mail_to("ann", since).last()
      == still_owing_mail("Stage 1: Mar 9, 2027", "Stage 1: Mar 10, 2027")
  })
}

test "someone who is let off every day is told that no answer is needed" {
  play(() => {
    Cast { manager, cy, .. } = lined_up()
    id = cy.challenge(9, 12)
    wait(1h)
    since = checkpoint()
    manager.send(Server.challenges.call_off(id))
    wait(1m)
    expect mail_to("ann", since) == [let_off_mail("Stage 1: Mar 9–10, 2027")]
  })
}
