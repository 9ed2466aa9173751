// Queues and sends producers' mail, so that nobody misses a deadline for want of having the page
// open. letters.stet words it, and owing.stet says what they still have to answer.
import error
import json { Json }
import smtp
import server/jobs
import server/mail
import server/saved_state { Tx }
import ../share/happening { Happening }
import ./day { Holder }
import ./letters { Letter }
import ./mail_settings { Mailer }
import ./owing
import ./state { database, Hold, State }

// What one mail is about. A queue's job only has ids, and this is looked up at each try.
data News { hold: Hold, what: Happening }

// ## The mail for a notice

pub data NoticeKey { producer_id: Text, id: Text }
pub NoticeKey is Json { is_saved = true }

data NoticeQueue {}

NoticeQueue is jobs.Queue {
  name = "notices"
  Value = NoticeKey
}

pub fn queue_notice(edit tx: Tx, producer_id: Str, id: Str) {
  NoticeQueue {}.add(edit tx, producer_id, NoticeKey { producer_id, id })
}

pub fn send_notices() { send_queued(NoticeQueue {}, news_of_notice) }

fn news_of_notice(db: State, key: NoticeKey) -> News? {
  notice = try db.notices.get((key.producer_id, key.id))
  News { hold: take notice.hold, what: notice.what }
}

// ## The mail for a producer who has just been enabled

// A challenge that one of their productions had yet to answer.
pub data CatchUp { challenge_id: Text, holder: Holder }
pub CatchUp is Json { is_saved = true }

data CatchUpQueue {}

CatchUpQueue is jobs.Queue {
  name = "reminders"  // Jobs are saved under this name, so a new one would strand those waiting.
  Value = CatchUp
}

// Call this in the change that enables a producer, so that a crash can't lose their mail.
pub fn queue_catch_ups(db: State, edit tx: Tx, producer_id: Str) {
  // Mail that's still queued would repeat a challenge, or bring other news that they missed.
  NoticeQueue {}.remove_for(edit tx, producer_id)
  CatchUpQueue {}.remove_for(edit tx, producer_id)
  for challenge_id in db.challenges.all_with_key(it => it.producer, producer_id).keys() {
    for holder in owing.yet_to_answer(db, challenge_id, tx.now) {
      if holder.producer_id == producer_id {
        CatchUpQueue {}.add(edit tx, producer_id, CatchUp { challenge_id, holder })
      }
    }
  }
}

pub fn send_catch_ups() { send_queued(CatchUpQueue {}, news_of_catch_up) }

// This names the days that are still owed. If the mail has been held up until none are, it names
// those that were asked about.
fn news_of_catch_up(db: State, catch_up: CatchUp) -> News? {
  CatchUp { challenge_id, holder } = catch_up
  (some(asked), deadline) = db.challenges.read(challenge_id, saved => {
    (saved.asked.first_where(it => it.holder == holder).map(it => copy it), saved.deadline)
  }) else panic("a challenge is put to everyone ahead, and is never removed")

  News { hold: owing.days_due_at(db, asked, deadline) else asked, what: :challenged }
}

// ## Sending either

// This runs until the server stops. account_mail.stet logs what's wrong with the settings.
fn send_queued<Q: jobs.Queue>(queue: Q, news_of: concurrent fn(State, Q.Value) -> News?) {
  (mailer, site_url) = (mail_settings.mailer(), mail_settings.site_url()) catch _ { return }
  queue.run_calls(database, :one_peer, job => {
    news = news_of(database.state(), job.value) else return
    send(mailer, site_url, news)
  })
}

fn send(mailer: Mailer, site_url: Href, news: News) {
  News { hold, what } = news
  member = database.members().get(hold.holder.producer_id) else return
  if member.disabled { return }
  address =
    smtp.Address.parse_international(member.name) else fail jobs.give_up(error.other("bad address"))
  Letter { subject, text } = letters.write(database.state(), hold, what)

  // A challenge's card is on the page of each of its stages, so the first will do.
  link: Href = "{site_url}/holds/{hold.holder.production_id}/{hold.stages[0].stage_id}"
  message = smtp.Mail {
    sender: smtp.Mailbox { name: "Soundstage", address: mailer.sender },
    to: [smtp.Mailbox { name: "", address }],
    subject,
    text: "{text}\n\n{link}\n",
  }

  with mail.Transport = mailer.relay { jobs.require_sent(mail.try_send("", message)) }
}
