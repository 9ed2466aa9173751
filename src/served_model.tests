// Plays generated steps against the whole server and against model.tests, so that this also covers
// sign-in, the managers' mutations, the job that settles deadlines, and a restart.
import zone { Zone }
import server/scenarios { TestClient, checkpoint, kill, set_peer, start, wait }
import ../share/wording
import ./account { signed_in }
import ./activity
import ./calendar
import ./challenge_cards
import ./challenges
import ./holdings
import ./holds { Choice }
import ./inbox { challenge_mail, mail_to }
import ./main { play }
import ./model {
  Model, Step, Verb, first_midnight, on_stage, producer_number, productions, stages_played,
}
import ./people { id_of }
import ./scenes { Cast, Producer, cast, set_disabled, shoot_of }
import ./schedule { Pick, Picks, asked_of, check_holding, choices_of, date_of, from_model, opening }

// `ids` has the id of each of the model's challenges.
data Studio {
  manager: TestClient,
  producers: List<Producer>,
  stage_ids: List<Text>,
  ids: List<Text> = [],
  disabled_producer: Int? = none,
  model: Model,
}

fn new_studio(steps: [Step]) -> Studio {
  Cast { manager, ann, bo, cy } = cast(stages: 2)
  sequels = ["The sequel", "The prequel"].map(it => ann.also_producing(it))
  model = Model { now: first_midnight + 9h + 1m, ahead_of_utc: 0h }
  var studio = Studio {
    manager,
    producers: [ann, bo, cy] + sequels,
    stage_ids: ann.stage_ids,
    model,
  }

  for step in steps { studio.take_step(step) }
  studio
}

fn Studio.send(self, step: Step) {
  Producer { client, production_id, .. } = @producers[step.who]
  choices = choices_of(production_id, @stage_ids, step.days)
  match step.verb {
    :confirm => _ = client.send(Server.challenges.confirm(@ids[step.target], production_id))
    :give_way => _ = client.send(Server.challenges.release(@ids[step.target], production_id))
    :call_off => @manager.send(Server.challenges.call_off(@ids[step.target]))
    :remove_all => {
      removed = @manager.send(Server.holds.remove_all(production_id))
      expect removed == @model.held_by(step.who).size
    }
    :promote => @promote(step.who)
    :disable => @disable(step.who)
    :challenge => _ = client.send(Server.challenges.make(shoot_of(choices)))
    else => @send_choice(client, step.verb, choices[0])
  }
}

const names: List<Text> = ["ann", "bo", "cy", "ann", "ann"]

fn Studio.account_id(self, who: Int) -> Text { id_of(@manager, names[who]) }

fn Studio.promote(self, who: Int) {
  @manager.send(Server.people.set_role(@account_id(who), :manager))
  expect @producers[who].hold(25, 25) fails e and e.kind is :forbidden
  @manager.send(Server.people.set_role(@account_id(who), :producer))
}

fn Studio.disable(self, who: Int) {
  for is_disabled in [true, false] { set_disabled(@manager, names[who], is_disabled) }
}

fn Studio.send_choice(self, client: TestClient, verb: Verb, choice: Choice) {
  match verb {
    :place => client.send(Server.holds.place(choice))
    :release => client.send(Server.holds.release(choice))
    :book => client.send(Server.holds.book(choice))
    :remove => @manager.send(Server.holds.remove(choice))
    else => @manager.send(Server.holds.cancel_booking(choice))
  }
}

fn Studio.take_step(edit self, step: Step) {
  @send(step)
  @model.apply(step)
  if step.verb is :disable {
    client = signed_in(names[step.who])
    for who, name in names {
      if name == names[step.who] { @producers[who].client = client }
    }
  }

  for card in @manager.send(Server.challenge_cards.open()) {
    if not @ids.has(card.id) { @ids.push(card.id) }
  }
}

// Calls take a little time that the model doesn't count. But 48 hours isn't a multiple of 25, and
// the model starts at 09:01, so no step comes close to a deadline or before a midnight.
fn Studio.wait_a_day(edit self, is_down: Bool) {
  if is_down { kill() }
  wait(25h)
  if is_down { start([]) }
  wait(5s)
  @model.now += 25h
  for step in @model.tries(:settle) {
    if @model.allows(step) { @model.apply(step) }
  }
}

fn Studio.play_pick(edit self, pick: Pick) {
  if pick.verb is :wait | :settle { return @wait_a_day(pick.verb is :settle) }
  tries = @model.tries(pick.verb).filter(it => {
    producer_number(it.who) != @disabled_producer
      or it.verb is :remove | :remove_all | :cancel | :call_off
  })

  if pick.among(tries.filter(it => not @model.allows(it))) is some(refused) {
    expect @send(refused) fails e and e.kind is :invalid | :not_found
  }

  if pick.among(tries.filter(it => @model.allows(it))) is some(step) { @take_step(step) }
}

fn Studio.check_screens(self) {
  for who, it in @producers {
    for stage in stages_played {
      seen = it.client.send(Server.holdings.one(it.production_id, @stage_ids[stage - 1]))
      check_holding(@model, who, stage, seen)
    }

    asked = asked_of(it.production_id, it.client.send(Server.challenge_cards.open()))
    expect asked.map(card => card.0).sorted()
      == @model.asked_of(who).map(owed => from_model(owed.0)).sorted()
  }
}

// secrets.stet proves that nobody can read a rival's title. This would also notice a copy of one,
// or an email address, which no proof covers.
fn Studio.check_secrets(self) {
  titles = ["Night Train", "Red Harvest", "Moonfall"]
  for who, it in @producers[..3] {
    replies = [
      it.client.post_call(Server.calendar.weeks(date_of(3))),
      it.client.post_call(Server.holdings.mine()),
      it.client.post_call(Server.challenge_cards.open()),
      it.client.post_call(Server.challenge_cards.ended()),
      it.client.post_call(Server.activity.list(none)),
    ]

    expect titles.filter(title => replies.any(reply => reply.contains(title))) == [titles[who]]
    expect not replies.any(reply => reply.contains("@example.com"))
  }
}

test "the server does what the plain model does" (first: u8, picks: Picks) with scenarios {
  set_time_limit(5m)
  play(() => {
    var studio = new_studio(opening)
    for pick in [Pick { verb: :challenge, which: first }] + picks {
      studio.play_pick(pick)
      studio.check_screens()
      studio.check_secrets()
    }
  })
}

// Gives a mail for each challenge that each of Ann's productions has yet to answer.
fn Studio.mail_due_to_ann(self) -> List<Text> {
  var found = List<Text>()
  for card in @manager.send(Server.challenge_cards.open()) {
    deadline = Zone.new_utc().format("%a %b %d, %Y at %H:%M UTC", card.deadline)
    for who in productions.filter(it => producer_number(it) == 0) {
      owed = @model.owed(who, @ids.find(card.id) else never)
      lines = stages_played.filter_map(stage => {
        dates = owed.filter(it => it.0 == stage).map(it => date_of(it.1))
        if dates.is_empty() { none } else { Text("Stage {stage}: {wording.date_list(dates)}") }
      })

      if not lines.is_empty() { found.push(challenge_mail(lines.join(" | "), deadline)) }
    }
  }

  found
}

type FewPicks = List<Pick> where it.size <= 5

test "whatever happened while a producer was disabled, they're mailed just what they can answer" (
  first: u8,
  earlier: FewPicks,
  second: u8,
  meanwhile: FewPicks,
  is_relay_down: Bool,
) with scenarios {
  set_time_limit(5m)
  play(() => {
    sequel_first = [(1, 5), (2, 3)].map(day => Step { verb: :place, who: 3, days: [day] })
    var studio = new_studio(sequel_first + opening)
    if is_relay_down { set_peer("smtp", :down, optional: true) }
    for pick in [Pick { verb: :challenge, which: first }] + earlier { studio.play_pick(pick) }

    set_disabled(studio.manager, "ann", true)
    studio.model.apply(Step { verb: :disable, who: 0 })
    studio.disabled_producer = 0
    for pick in [Pick { verb: :challenge, which: second }] + meanwhile { studio.play_pick(pick) }
    wait(1s)

    (due, since) = (studio.mail_due_to_ann(), checkpoint())
    set_disabled(studio.manager, "ann", false)
    set_peer("smtp", :ok, optional: true)
    wait(30m)
    expect mail_to("ann", since).sorted() == due.sorted()
    expect studio.mail_due_to_ann() == due
  })
}
