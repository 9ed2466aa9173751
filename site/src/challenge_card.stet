// An open challenge, with its countdown and whatever this person can do about it.
import icons { Icon }
import locale
import widgets/dialog
import widgets/toasts
import ../../share/named_days { NamedDays }
import ../../share/wording
import ../../src/challenge_cards { Card, Respondent }
import ../../src/challenges

pub fn needs_answer(card: Card) -> Bool {
  card.minutes_left is not none
    and card.side is :asked(respondent)
    and not respondent.owed.is_empty()
}

pub fn is_on_hold(card: Card, production_id: Str, stage_id: Str) -> Bool {
  card.production_id == production_id and card.stages.any(it => it.stage_id == stage_id)
}

// This leaves out a stage that has been released, while there's another to answer for.
pub fn stages_at_stake(card: Card) -> List<NamedDays> {
  if card.side is :asked(respondent) and not respondent.owed.is_empty() {
    return card.stages.filter(days => respondent.owed.any(it => it.stage_id == days.stage_id))
  }

  card.stages
}

// A card for one stage has that in its heading, and doesn't repeat it.
fn phrase(card: Card, days: [NamedDays]) -> Text { named_days.phrase(days, card.stages.size > 1) }

pub view ChallengeCard(card: Card) {
  <article class="card challenge" class.urgent={needs_answer(card)}>
    <Countdown card={card}/>
    <div class="stack">
      match card.side {
        :asked(respondent) => <AskedSide card={card} respondent={respondent}/>
        :challenger(production, asked, waiting, waiting_on) => {
          <Heading card={card}>"{production.title} is challenging"</Heading>
          <p>
            "Waiting for {waiting} of {asked.with_noun("production", "productions")} ahead of you."
          </p>
          if card.stages.size > 1 {
            <p class="status warning">"Still waiting on {wording.and_list(waiting_on)}"</p>
          }
          <p class="muted">
            "You'll be booked for all of these days, unless one of them confirms."
            if card.stages.size > 1 { " No stage is booked before the others." }
          </p>
        }
        :manager(challenger, respondents) => {
          <Heading card={card}>"{challenger.title} is challenging"</Heading>
          <ManagerSide card={card} respondents={respondents}/>
        }
      }
    </div>
  </article>
}

view Countdown(card: Card) {
  <div class="slate">
    if card.minutes_left is some(minutes) {
      <small>"Time left"</small>
      <b role="timer">{wording.time_left(minutes)}</b>
    } else {
      <b role="timer">"Time's up"</b>
    }
    <time>
      "{locale.moment_date(card.deadline, :short_weekday)}, {locale.date_time(card.deadline)}"
    </time>
  </div>
}

view Heading(card: Card, children: view()) {
  <hgroup>
    <h2>children()</h2>
    for days in stages_at_stake(card) { <p>"{days.stage} · {wording.date_list(days.dates)}"</p> }
  </hgroup>
}

view AskedSide(card: Card, respondent: Respondent) {
  live title = respondent.production.title
  live owed = phrase(card, respondent.owed)

  <Heading card={card}>"{@title} has been challenged"</Heading>
  if respondent.owed.is_empty() {
    <p>"You've released these days, so there's nothing more to do."</p>
  } else if needs_answer(card) {
    <p>
      "A production behind you is ready to commit."
      <br/>
      "If you don't answer in time, it can take "
      <b class="dates">"{@owed}."</b>
    </p>
    <div class="row">
      <button
        class="primary"
        aria-label="Confirm for {@title}"
        on.click={await confirm(card, respondent)}
      >
        <Icon name={icons.lock}/>"Confirm"
      </button>
      <button aria-label="Release for {@title}" on.click={await release(card, respondent)}>
        "Release"
      </button>
    </div>
  }
}

fn confirm(card: Card, respondent: Respondent) {
  effect = if respondent.is_first {
    "This is a firm booking, which only the studio can cancel."
  } else if respondent.owed.size > 1 {
    "Someone is still ahead of you, so you'll take over the challenge on all of these stages, and none is booked yet. Unless they confirm in time, you'll be firmly booked on them all."
  } else {
    "Someone is still ahead of you, so you'll take over the challenge. Unless they confirm in time, you'll be firmly booked."
  }

  (title, detail) = question("Confirm", card, respondent.owed, effect)
  if await dialog.confirm(title, detail: detail, accept: "Commit") {
    confirmed = await Server.challenges.confirm(card.id, respondent.production.id)
    toasts.show("You've committed to {phrase(card, confirmed)}.", kind: :success)
  }
}

fn release(card: Card, respondent: Respondent) {
  effect =
    "You'll lose your place on these days, even if the challenge fails. Your other days stay."
  (title, detail) = question("Release", card, respondent.owed, effect)
  if await dialog.confirm(title, detail: detail, accept: "Give way", is_destructive: true) {
    released = await Server.challenges.release(card.id, respondent.production.id)
    toasts.show("Released {phrase(card, released)}.")
  }
}

// Gives a title and a detail that say all that an answer covers, whichever stage's page this is.
fn question(verb: Str, card: Card, owed: [NamedDays], effect: Str) -> (Text, Text) {
  if owed.size == 1 { return ("{verb} {phrase(card, owed)}?", effect) }
  lines = named_days.lines(owed).join("\n")
  ("{verb} on {owed.size} stages?", "Your answer covers all of these days.\n{lines}\n\n{effect}")
}

view ManagerSide(card: Card, respondents: List<Respondent>) {
  <ul class="list">
    for respondent in respondents key respondent.production.id {
      <li>
        <div>
          <a href="/holds/{respondent.production.id}/{respondent.stage_id}">
            {respondent.production.title}
          </a>
        </div>
        if respondent.owed.is_empty() {
          <span class="status success">"Released"</span>
        } else {
          <span class="status warning">"Yet to answer for {phrase(card, respondent.owed)}"</span>
        }
      </li>
    }
  </ul>
  if card.minutes_left is not none {
    <div class="row"><button on.click={await call_off(card.id)}>"Call off"</button></div>
  }
}

fn call_off(id: Text) {
  detail = "Everyone who is still in line keeps their place. Days that were released stay released."
  if await dialog.confirm(
    "Call off this challenge?",
    detail: detail,
    accept: "Call it off",
    is_destructive: true,
  ) {
    await Server.challenges.call_off(id)
  }
}
