// How scenes read a producer's notices and mail.
import server/scenarios { Checkpoint, OutgoingCall }
import ../share/named_days
import ./activity
import ./scenes { Producer }

// Gives their notices, oldest first, without the `earlier` ones, such as for placing their holds.
pub fn told(producer: Producer, earlier: Int = 1, names_stages: Bool = false) -> Text {
  entries = producer.client.send(Server.activity.list(none)).entries.reversed()
  entries[earlier..]
    .map(it => "{it.what.name} {named_days.phrase(it.stages, names_stages)}")
    .join("; ")
    .replace(", 2027", "")
}

pub fn told_by_stage(producer: Producer, earlier: Int) -> Text {
  told(producer, earlier: earlier, names_stages: true)
}

// Gives the subject and the lines of each mail to them, oldest first, without its link.
pub fn mail_to(name: Str, since: Checkpoint) -> List<Text> {
  sent_to(name, since).map(sent => {
    lines = sent.body.lines().filter(it => not it.is_blank() and not is_link(it))
    "{sent.header("Subject")} | {lines.join(" | ")}"
  })
}

pub fn links_to(name: Str, since: Checkpoint) -> List<Text> {
  sent_to(name, since).flat_map(sent => sent.body.lines().filter(is_link).map(it => Text(it)))
}

fn sent_to(name: Str, since: Checkpoint) -> List<OutgoingCall> {
  since.outgoing_calls("MAIL {name.lower_ascii()}@example.com")
}

fn is_link(line: Str) -> Bool { line.starts_with("https://") }

// What `mail_to` gives for a challenge that can still be answered.
pub fn challenge_mail(days: Str, deadline: Str = "Wed Mar 03, 2027 at 09:00 UTC") -> Text {
  "You've been challenged | {days} | Confirm or release these days before the deadline. That's {deadline}."
}

// The same for being let off those days, with no others to answer for.
pub fn let_off_mail(days: Str) -> Text {
  "No answer needed | {days} | The challenge for these days is over, and you keep your place."
}

// The same, with the days that are `owed` still to answer for.
pub fn still_owing_mail(days: Str, owed: Str) -> Text {
  "You still have a challenge to answer | {days} | The challenge for these days is over, and you keep your place. | But you still have to confirm or release {owed}, by Wed Mar 03, 2027 at 09:00 UTC."
}
