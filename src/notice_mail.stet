// Mails producers their news, so that nobody misses a deadline for want of having the page open.
// Mail gets forwarded, so it leaves out even their own titles.
import error
import json { Json }
import smtp
import server/jobs
import server/mail
import ../share/named_days
import ../share/wording
import ./mail_settings { Mailer }
import ./schedule
import ./stages
import ./state { database, Hold, Notice, State }
import ./studio

pub data NoticeKey { producer_id: Text, id: Text }
pub NoticeKey is Json { is_saved = true }

pub data Outbox {}

pub Outbox is jobs.Queue {
  name = "notices"
  Value = NoticeKey
}

// Runs until the server stops. account_mail.stet logs what's wrong with the settings.
pub fn send_all() {
  (mailer, site_url) = (mail_settings.mailer(), mail_settings.site_url()) catch _ { return }
  Outbox {}.run_calls(database, :one_peer, job => send(mailer, site_url, job.value))
}

fn send(mailer: Mailer, site_url: Href, key: NoticeKey) {
  member = database.members().get(key.producer_id) else return
  if member.disabled { return }
  address =
    smtp.Address.parse_international(member.name) else fail jobs.give_up(error.other("bad address"))
  db = database.state()
  notice = db.notices.get((key.producer_id, key.id)) else return
  Letter { subject, text } = letter(db, notice)

  // A challenge's card is on the page of each of its stages, so the first will do.
  hold = notice.hold
  link: Href = "{site_url}/holds/{hold.holder.production_id}/{hold.stages[0].stage_id}"
  message = smtp.Mail {
    sender: smtp.Mailbox { name: "Soundstage", address: mailer.sender },
    to: [smtp.Mailbox { name: "", address }],
    subject,
    text: "{text}\n\n{link}\n",
  }

  with mail.Transport = mailer.relay { jobs.require_sent(mail.try_send("", message)) }
}

pub data Letter { subject: Text, text: Text }

// The mail may have been held up, so this goes by how the days stand now.
pub fn letter(db: State, notice: Notice) -> Letter {
  Notice { hold, what, .. } = notice
  days = stage_lines(db, hold).join("\n")
  text: Text = "{days}\n\n{what.detail}{deadline_sentence(db, notice)}"

  // Being let off some days mustn't read as being let off them all.
  if what is :let_off and next_answer(db, hold.holder.producer_id) is some((owed, deadline)) {
    return Letter {
      subject: "You still have a challenge to answer",
      text: "{text}\n\nBut you still have to confirm or release {wording.and_list(stage_lines(db, owed))}, by {studio_time(db, deadline)}.",
    }
  }

  Letter { subject: what.headline, text }
}

// Gives the days that a producer has to answer for soonest, and the deadline.
fn next_answer(db: State, producer_id: Str) -> (Hold, Moment)? {
  for saved in db.challenges.all_by(it => it.due.index).values() {
    ahead = schedule.holds_ahead(db, saved.wanted)
    if ahead.first_where(it => it.holder.producer_id == producer_id) is some(owed) {
      return (owed, saved.deadline)
    }
  }

  none
}

fn studio_time(db: State, moment: Moment) -> Text {
  studio.time_zone(db).format("%a %b %d, %Y at %H:%M %Z", moment)
}

fn stage_lines(db: State, hold: Hold) -> List<Text> { named_days.lines(stages.named(db, hold)) }

fn deadline_sentence(db: State, notice: Notice) -> Text {
  if notice.what is not :challenged { return "" }
  for (stage_id, date) in notice.hold.keys() {
    day = db.day(stage_id, date)
    if day.owes_answer(notice.hold.holder) and day.contest() is some(contest) {
      return " That's {studio_time(db, contest.deadline)}."
    }
  }

  " This one has since been settled."
}
