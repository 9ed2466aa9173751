// One production's days on one stage.
import icons { Icon }
import ../../share/wording
import ../../src/challenge_cards
import ../../src/holdings { Holding }
import ../../src/holds { Choice, Dates }
import ./challenge_card { ChallengeCard, is_on_hold }
import ./day_picker { DayPicker, is_pickable }
import ./hold_actions { ManagerActions, ProducerActions, remove_all }
import ./layout { Empty }
import ./shell { Shell }
import ./shoot_dialog { ShootDialog }

view HoldScreen(
  production_id: Text,
  stage_id: Text,
) at "/holds/{production_id}/{stage_id}" in Shell {
  live holding = await Server.holdings.one(production_id, stage_id)
  live open = await Server.challenge_cards.open()
  live cards = @open.filter(it => is_on_hold(it, production_id, stage_id))

  <title>"{@holding.title} on {@holding.stage}"</title>
  <header>
    <hgroup>
      <h1>{@holding.title}</h1><p>"{@holding.stage} · produced by {@holding.producer}"</p>
    </hgroup>
    if @holding.days.first() is some(first) {
      <a class="button" href="/?from={first.date}">"Show on the calendar"</a>
    }
    if @holding.may_remove_all {
      <button on.click={await remove_all(production_id, @holding.title)}>
        <Icon name={icons.eraser}/>"Remove all holds"
      </button>
    }
  </header>
  for card in @cards key card.id { <ChallengeCard card={card}/> }
  if @holding.days.is_empty() {
    <Empty title="No days ahead on this stage"><a href="/">"Go to the calendar"</a></Empty>
  } else {
    <HeldDays holding={@holding}/>
  }
}

view HeldDays(holding: Holding) {
  live pickable = holding.days.filter(day => is_pickable(day, holding.is_own))
  var chosen = @pickable.map(day => day.date)
  live picked = @pickable.filter(day => @chosen.has(day.date))
  var is_adding_stages = false

  <div class="columns">
    <DayPicker
      days={holding.days}
      pickable={@pickable}
      this_year={holding.this_year}
      chosen={edit @chosen}
    />
    <aside class="card stack" aria-label="Selected days">
      if Dates.of(@picked.map(day => day.date)) is some(dates) {
        choice = Choice { production_id: holding.production_id, stage_id: holding.stage_id, dates }
        <hgroup>
          <h2>"{wording.day_count(dates.size)} selected"</h2><p>{wording.date_list(dates)}</p>
        </hgroup>
        if holding.is_own {
          <ProducerActions choice={choice} picked={@picked} answer_hours={holding.answer_hours}>
            if holding.has_other_stages {
              <button on.click={@is_adding_stages = true}>
                <Icon name={icons.layers}/>"Challenge on several stages"
              </button>
            }
          </ProducerActions>
        } else {
          <ManagerActions choice={choice} picked={@picked}/>
        }
      } else if @pickable.is_empty() {
        <h2>"Nothing to decide"</h2>
        <p class="muted">"These days are firmly booked, or waiting for a challenge to end."</p>
      } else {
        <h2>"No days selected"</h2>
        <p class="muted">"Select the days that you want to act on."</p>
      }
    </aside>
  </div>
  if @is_adding_stages {
    <ShootDialog
      from={holding}
      chosen={@picked.map(day => day.date)}
      on.close={@is_adding_stages = false}
    />
  }
}
