import server/scenarios {
  Checkpoint, OutgoingCall, checkpoint, kill, last_as_reply, set_peer, start, wait,
}
import ./challenges
import ./main { play }
import ./scenes { Cast, lined_up }

with scenarios

test "those ahead are mailed the deadline and a link, but no title" {
  play(() => {
    Cast { ann, cy, .. } = lined_up()
    since = checkpoint()
    _ = cy.challenge(9, 12)
    wait(1m)
    expect ["ann", "bo", "cy"].map(name => since.outgoing_calls("MAIL {name}@example.com").size)
      == [1, 1, 0]

    sent = last_as_reply(since.outgoing_calls("MAIL ann@example.com"))
    expect sent.contains("Stage 1: Mar 9–10, 2027")
      and sent.contains("Wed Mar 03, 2027 at 09:00 UTC")
    expect sent.contains("https://app.example/holds/{ann.production_id}/{ann.stage_id}")
    for title in ["Moonfall", "Night Train"] { expect since.places_reached(title).is_empty() }
  })
}

test "a challenge is still mailed if the server is killed just after it" {
  play(() => {
    Cast { cy, .. } = lined_up()
    since = checkpoint()
    _ = cy.challenge(9, 12)
    kill()
    start([])
    wait(15m)
    expect not since.outgoing_calls("MAIL ann@example.com").is_empty()
  })
}

fn newest_mail(since: Checkpoint, name: Str) -> OutgoingCall {
  copy (since.outgoing_calls("MAIL {name}@example.com").last() else panic("they had no mail"))
}

test "someone who is let off one day by a takeover is told to answer for the other" {
  play(() => {
    Cast { bo, cy, .. } = lined_up()
    id = cy.challenge(9, 12)
    wait(1h)
    since = checkpoint()
    bo.confirm(id)
    wait(1m)

    sent = newest_mail(since, "ann")
    expect sent.header("Subject") == "You still have a challenge to answer"
    expect sent.body.starts_with("Stage 1: Mar 9, 2027")
    expect sent.body.contains("Stage 1: Mar 10, 2027, by Wed Mar 03, 2027 at 09:00 UTC")
  })
}

test "someone who is let off every day is told that no answer is needed" {
  play(() => {
    Cast { manager, cy, .. } = lined_up()
    id = cy.challenge(9, 12)
    wait(1h)
    since = checkpoint()
    manager.send(Server.challenges.call_off(id))
    wait(1m)
    expect newest_mail(since, "ann").header("Subject") == "No answer needed"
  })
}
