// The challenges that this person has a part in, or all of them for a manager.
import ../../share/outcome { Outcome }
import ../../share/wording
import ../../src/challenge_cards { Card }
import ./challenge_card { ChallengeCard, needs_answer }
import ./layout { Empty }
import ./shell { Shell }

view ChallengesScreen() at "/challenges" in Shell {
  live open = await Server.challenge_cards.open()
  live ended = await Server.challenge_cards.ended()

  <title>"Challenges"</title>
  <header>
    <hgroup>
      <h1>"Challenges"</h1>
      <p>"A challenger gets all of its days, unless someone ahead confirms in time."</p>
    </hgroup>
  </header>
  if @open.is_empty() {
    <Empty title="Quiet on set"><p>"No challenge is open."</p></Empty>
  }
  for card in @open.sorted_by(it => not needs_answer(it)) key (card.id, card.production_id) {
    <ChallengeCard card={card}/>
  }
  if not @ended.is_empty() {
    <section>
      <h2>"Recently ended"</h2>
      <ul class="list ended">
        for card in @ended key (card.id, card.production_id) { <EndedRow card={card}/> }
      </ul>
    </section>
  }
}

view EndedRow(card: Card) {
  <li>
    <div>
      match card.side {
        :asked(respondent) => "A challenge to {respondent.production.title}"
        :challenger(production, _, _, _)
          | :manager(production, _) => "A challenge by {production.title}"
      }
      for days in card.stages {
        <small>"{days.stage} · {wording.date_list(days.dates)}"</small>
      }
    </div>
    <span class="badge" class.success={card.outcome is :won and card.side is not :asked(_)}>
      {outcome_text(card.outcome)}
    </span>
  </li>
}

table outcome_text(ending: Outcome) -> Str {
  :open          => "Open"
  :won           => "The challenger got the days"
  :lost          => "Someone ahead booked"
  :taken_over(_) => "Someone ahead took it over"
  :called_off    => "Called off by the studio"
}
