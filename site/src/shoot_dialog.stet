// Where a producer chooses days on several stages, for one challenge.
import icons { Icon }
import time { Date }
import widgets/dialog
import ../../share/limits { max_stages }
import ../../share/named_days { NamedDays }
import ../../share/wording
import ../../src/challenges { StageChoices }
import ../../src/holdings { HeldDay, Holding }
import ../../src/holds { Dates, StageChoice }
import ./challenging { ask_and_challenge }
import ./day_picker { DayPicker, is_pickable }

// It begins with the days that were `chosen` on the stage of `from`.
pub view ShootDialog(from: Holding, chosen: List<Date>, on.close) {
  live mine = Server.holdings.mine()

  <dialog.Dialog class="shoot" aria-label="Challenge on several stages" on.close={on.close()}>
    if @mine is some(all) {
      held =
        all.filter(it => it.production_id == from.production_id).sorted_by(it => it.stage_id[..])
      <ShootForm from={from} chosen={chosen} held={held} on.close={on.close()}/>
    } else if @mine.failure is some(refusal) {
      <p class="alert warning" role="status">{refusal.message}</p>
    } else {
      <div class="skeleton"></div>
    }
  </dialog.Dialog>
}

data Pick { key stage_id: Text, stage: Text, is_included: Bool, chosen: List<Date> }

view ShootForm(from: Holding, chosen: List<Date>, held: List<Holding>, on.close) {
  var picks = held.map(it => {
    is_included = it.stage_id == from.stage_id
    dates = if is_included { chosen } else { pickable_on(held, it.stage_id).map(day => day.date) }
    Pick { stage_id: it.stage_id, stage: it.stage, is_included, chosen: dates }
  })

  // Only one stage's days are drawn at a time, since each may have three years of them.
  var open_id: Text? = none

  live included = @picks.filter(it => it.is_included)
  live picked = @included.map(it => picked_days(held, it))
  live stages = @included.map(it => NamedDays {
    stage_id: it.stage_id,
    stage: it.stage,
    dates: picked_days(held, it).map(day => day.date),
  })

  live problem = problem_with(@stages, @picked.any(days => days.any(it => it.standing.rank > 1)))

  <div class="stack">
    <hgroup>
      <h2>"Challenge on several stages"</h2>
      <p>"{from.title} gets all of the days that you choose, on every stage, or none of them."</p>
    </hgroup>
    <ul class="list">
      for i, pick in @picks {
        is_open = pick.is_included and @open_id == pick.stage_id
        <li>
          <div>
            <label><input type="checkbox" checked={edit @picks[i].is_included}/>{pick.stage}</label>
            <small>{summary(picked_days(held, pick))}</small>
          </div>
          if pick.is_included {
            <button
              class="small"
              aria-label="Choose days on {pick.stage}"
              aria-expanded={is_open}
              on.click={@open_id = if is_open { none } else { pick.stage_id }}
            >
              "Choose days"
            </button>
          }
          if is_open {
            <div class="days">
              <DayPicker
                days={days_on(held, pick.stage_id)}
                pickable={pickable_on(held, pick.stage_id)}
                this_year={from.this_year}
                chosen={edit @picks[i].chosen}
              />
            </div>
          }
        </li>
      }
    </ul>
    <footer>
      if @problem is some(problem) { <p class="warning" role="status">{problem}</p> }
      <button on.click={on.close()}>"Cancel"</button>
      <button
        class="primary"
        disabled={@problem is not none}
        on.click={if await challenge_on_stages(from.production_id, @stages) { await on.close() }}
      >
        <Icon name={icons.zap}/>
        "Challenge on {@stages.size.with_noun("stage", "stages")}"
      </button>
    </footer>
  </div>
}

// This is empty if the production has lost its days there since the dialog was opened.
fn days_on(held: [Holding], stage_id: Str) -> List<HeldDay> {
  held.first_where(it => it.stage_id == stage_id)?.days else []
}

fn pickable_on(held: [Holding], stage_id: Str) -> List<HeldDay> {
  days_on(held, stage_id).filter(day => is_pickable(day, true))
}

fn picked_days(held: [Holding], pick: Pick) -> List<HeldDay> {
  chosen = Set.of(pick.chosen)
  pickable_on(held, pick.stage_id).filter(day => chosen.has(day.date))
}

fn summary(picked: [HeldDay]) -> Text {
  if picked.is_empty() { return "No days selected" }
  behind = picked.count(day => day.standing.rank > 1)
  place: Text = if behind == 0 { "first in line" } else { "behind on {wording.day_count(behind)}" }
  "{wording.date_list(picked.map(day => day.date))} · {place}"
}

// A stage with no days isn't just left out, since the producer may need it.
fn problem_with(stages: [NamedDays], is_behind: Bool) -> Text? {
  if not (1 <= stages.size <= max_stages) { return "Choose from one to ten stages." }
  if stages.first_where(it => it.dates.is_empty()) is some(bare) {
    return "Select some days on {bare.stage}, or leave it out."
  }

  if is_behind {
    none
  } else {
    "Nobody is ahead of you on these days, so you can book them now."
  }
}

// Returns false if the producer thinks again.
fn challenge_on_stages(production_id: Text, stages: List<NamedDays>) -> Bool {
  choices = stages.map(it => StageChoice {
    stage_id: it.stage_id,
    dates: Dates.of(it.dates) else panic("a stage with no days disables the button"),
  })

  lines = named_days.lines(stages).join("\n")
  await ask_and_challenge(
    production_id,
    StageChoices.of(choices) else panic("too many stages disable the button"),
    "Challenge for {wording.day_count(stages.sum(it => it.dates.size))}?",
    "{lines}\n\nIt's all or none, and you can't take it back. If everyone ahead releases or misses the deadline, you're firmly booked for all of these days on every stage. If anyone confirms, you're booked for none.",
  )
}
