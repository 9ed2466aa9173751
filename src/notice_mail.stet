// Mails producers their news, so that nobody misses a deadline for want of having the page open.
// Mail gets forwarded, so it leaves out even their own titles.
import error
import json { Json }
import smtp
import server/jobs
import server/mail
import server/saved_state { Tx }
import ../share/happening { Happening }
import ../share/named_days
import ../share/wording
import ./day { Holder }
import ./mail_settings { Mailer }
import ./schedule
import ./stages
import ./state { database, Challenge, Hold, State }
import ./studio

pub data NoticeKey { producer_id: Text, id: Text }
pub NoticeKey is Json { is_saved = true }

pub data Outbox {}

pub Outbox is jobs.Queue {
  name = "notices"
  Value = NoticeKey
}

// A challenge that a production had yet to answer when its producer was enabled.
pub data Reminder { challenge_id: Text, holder: Holder }
pub Reminder is Json { is_saved = true }

data Reminders {}

Reminders is jobs.Queue {
  name = "reminders"
  Value = Reminder
}

// Call this in the change that enables a producer, so that a crash can't lose their mail.
pub fn catch_up(db: State, edit tx: Tx, producer_id: Str) {
  // Mail that's still queued would repeat a challenge, or bring other news that they missed.
  Outbox {}.remove_for(edit tx, producer_id)
  Reminders {}.remove_for(edit tx, producer_id)
  for challenge_id in db.challenges.all_with_key(it => it.producer, producer_id).keys() {
    for holder in yet_to_answer(db, challenge_id, tx.now) {
      if holder.producer_id == producer_id {
        Reminders {}.add(edit tx, producer_id, Reminder { challenge_id, holder })
      }
    }
  }
}

fn yet_to_answer(db: State, id: Str, now: Moment) -> List<Holder> {
  claim every holder: Holder {
    result.has(holder)
      == (schedule.is_running(db, id, now)
        and db.challenges.row(id) is some(Challenge { wanted, .. })
        and wanted.any(key => db.day(key.0, key.1).ahead_of(wanted.holder).has(holder)))
  }

  saved = schedule.saved_challenge(db, id)
  if saved.outcome is not :open or now >= saved.deadline { return [] }
  schedule.holds_ahead(db, saved.wanted).map(it => it.holder)
}

// These two run until the server stops. account_mail.stet logs what's wrong with the settings.
pub fn send_notices() {
  (mailer, site_url) = (mail_settings.mailer(), mail_settings.site_url()) catch _ { return }
  Outbox {}.run_calls(database, :one_peer, job => {
    notice = database.state().notices.get((job.value.producer_id, job.value.id)) else return
    send(mailer, site_url, notice.hold, notice.what)
  })
}

pub fn send_reminders() {
  (mailer, site_url) = (mail_settings.mailer(), mail_settings.site_url()) catch _ { return }
  Reminders {}.run_calls(database, :one_peer, job => {
    hold = days_to_name(database.state(), job.value)
    send(mailer, site_url, hold, :challenged)
  })
}

// Gives the days that are still owed, even after a takeover, which keeps the deadline. If the mail
// has been held up until none are, it gives those that were asked about.
fn days_to_name(db: State, reminder: Reminder) -> Hold {
  Reminder { challenge_id, holder } = reminder
  (some(asked), deadline) = db.challenges.read(challenge_id, saved => {
    (saved.asked.first_where(it => it.holder == holder).map(it => copy it), saved.deadline)
  }) else panic("a challenge is put to everyone ahead, and is never removed")

  owed = asked.keys().filter(key => {
    day = db.day(key.0, key.1)
    day.owes_answer(holder) and day.contest()?.deadline == deadline
  })

  if owed.is_empty() { asked } else { Hold.of(holder, owed) }
}

fn send(mailer: Mailer, site_url: Href, hold: Hold, what: Happening) {
  member = database.members().get(hold.holder.producer_id) else return
  if member.disabled { return }
  address =
    smtp.Address.parse_international(member.name) else fail jobs.give_up(error.other("bad address"))
  Letter { subject, text } = letter(database.state(), hold, what)

  // A challenge's card is on the page of each of its stages, so the first will do.
  link: Href = "{site_url}/holds/{hold.holder.production_id}/{hold.stages[0].stage_id}"
  message = smtp.Mail {
    sender: smtp.Mailbox { name: "Soundstage", address: mailer.sender },
    to: [smtp.Mailbox { name: "", address }],
    subject,
    text: "{text}\n\n{link}\n",
  }

  with mail.Transport = mailer.relay { jobs.require_sent(mail.try_send("", message)) }
}

pub data Letter { subject: Text, text: Text }

// The mail may have been held up, so this goes by how the days stand now.
pub fn letter(db: State, hold: Hold, what: Happening) -> Letter {
  days = stage_lines(db, hold).join("\n")
  text: Text = "{days}\n\n{what.detail}{deadline_sentence(db, hold, what)}"

  // Being let off some days mustn't read as being let off them all.
  if what is :let_off and next_answer(db, hold.holder.producer_id) is some((owed, deadline)) {
    return Letter {
      subject: "You still have a challenge to answer",
      text: "{text}\n\nBut you still have to confirm or release {wording.and_list(stage_lines(db, owed))}, by {studio_time(db, deadline)}.",
    }
  }

  Letter { subject: what.headline, text }
}

// Gives the days that a producer has to answer for soonest, and the deadline.
fn next_answer(db: State, producer_id: Str) -> (Hold, Moment)? {
  for saved in db.challenges.all_by(it => it.due.index).values() {
    ahead = schedule.holds_ahead(db, saved.wanted)
    if ahead.first_where(it => it.holder.producer_id == producer_id) is some(owed) {
      return (owed, saved.deadline)
    }
  }

  none
}

fn studio_time(db: State, moment: Moment) -> Text {
  studio.time_zone(db).format("%a %b %d, %Y at %H:%M %Z", moment)
}

fn stage_lines(db: State, hold: Hold) -> List<Text> { named_days.lines(stages.named(db, hold)) }

fn deadline_sentence(db: State, hold: Hold, what: Happening) -> Text {
  if what is not :challenged { return "" }
  for (stage_id, date) in hold.keys() {
    day = db.day(stage_id, date)
    if day.owes_answer(hold.holder) and day.contest() is some(contest) {
      return " That's {studio_time(db, contest.deadline)}."
    }
  }

  " This one has since been settled."
}
