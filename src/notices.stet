// Works out what to tell each producer by comparing the days before and after a change. So no
// mutation or job has to remember to.
import time { Date }
import server/saved_state { Tx }
import ../share/happening { Happening }
import ./day { Holder }
import ./day_rules { DayChange }
import ./notice_mail
import ./state { Challenge, Hold, Notice, State }
import ./stretches

pub fn add_for_change(before: State, edit after: State, edit tx: Tx) {
  for Topic { holder, what, .. }, keys in happenings(before, after, tx) {
    hold = Hold.of(holder, keys.sorted())
    (producer_id, id) = (holder.producer_id, tx.new_id())
    after.notices.insert((producer_id, id), Notice {
      hold,
      what,
      at: tx.now,
      is_unread: what.is_news(),
    })

    if what.is_news() { notice_mail.queue_notice(edit tx, producer_id, id) }
  }
}

// The days of one topic share a notice, on however many stages.
data Topic { holder: Holder, what: Happening, cause: Cause }

// Why a day changed. A disabling can call off several challenges at once, and those share a topic
// only if they have exactly the same stages. So two on Stage 1 do, but not one on Stages 1 and 2.
type Cause = called_off(stage_ids: List<Text>) | other

// Gives the days on which each thing happened to each production.
fn happenings(before: State, after: State, tx: Tx) -> Map<Topic, List<(Text, Date)>> {
  var found = Map<Topic, List<(Text, Date)>>()
  called_off = called_off_stages(before, after)
  _ = after.days.all_changes(before.days, (key, old_day, new_day) => {
    change = DayChange(old_day, new_day, tx)
    cause = cause_of(change, called_off)
    for holder in Set.of(change.before.line + change.after.line) {
      if happening_to(holder, change, cause) is some(what) {
        found.get_or_insert(Topic { holder, what, cause: copy cause }, []).push(key)
      }
    }

    true
  })

  found
}

fn cause_of(change: DayChange, called_off: Map<Text, List<Text>>) -> Cause {
  contest = change.before.contest() else return :other
  stage_ids = called_off.get(contest.challenge_id) else return :other
  :called_off(stage_ids)
}

// Gives the ids of the stages of each challenge that was called off. A manager may have productions
// too, so who made the change doesn't say why a challenge ended.
fn called_off_stages(before: State, after: State) -> Map<Text, List<Text>> {
  var found = Map<Text, List<Text>>()
  _ = after.challenges.all_changes(before.challenges, (id, _, changed) => {
    if changed is some(Challenge { wanted, outcome: :called_off, .. }) {
      found[id] = wanted.stages.map(it => it.stage_id)
    }

    true
  })

  found
}

fn happening_to(holder: Holder, change: DayChange, cause: Cause) -> Happening? {
  was = stretches.standing_of(change.before, holder) else return :held
  now = stretches.standing_of(change.after, holder) else return why_gone(holder, change)
  if was.footing == now.footing {
    return if now.rank < was.rank { :moved_up } else { none }
  }

  match (was.footing, now.footing) {
    (:challenging, :booked) => :won
    (:challenging, _) => if cause is :called_off(_) { :called_off } else { :lost }
    (_, :booked) => :booked
    (_, :challenging) => :challenging
    (_, :challenged) => :challenged
    (:challenged, _) => :let_off
    else => none
  }
}

fn why_gone(holder: Holder, change: DayChange) -> Happening {
  DayChange { before, after, .. } = change
  if before.status is :booked { return :canceled }
  if before.is_challenger(holder) { return :lost }
  if before.ahead_of(holder).any(other => after.is_booked_for(other)) { return :bumped }
  if before.is_overdue(change.now) { return :missed }
  if holder.producer_id == change.user_id { :released } else { :removed }
}
