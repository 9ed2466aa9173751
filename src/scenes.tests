// The studio that most scenes begin with. A scene starts on Monday, March 1, 2027, at 09:00 UTC.
import test_tabs { BrowserTab }
import time { Date }
import server/scenarios { TestClient }
import ./account { signed_in }
import ./challenges { Shoot }
import ./holdings
import ./holds { Choice }
import ./people { id_of, invited }
import ./productions { Title }
import ./stages { StageDetails }
import ./state { StageName }

pub fn march(day: Int) -> Date { Date.of(2027, 3, day) else panic("March has no such day") }

// One of a producer's productions, which wants days on the stage `stage_id`. `stage_ids` has all
// the stages, in the order that they were added.
pub data Producer { client: TestClient, production_id: Text, stage_id: Text, stage_ids: List<Text> }

pub data Cast { manager: TestClient, ann: Producer, bo: Producer, cy: Producer }

// ## Studios to begin with

// Lists Stage 1, Stage 2 and so on, and invites three producers, who hold nothing yet. They act on
// Stage 1, unless a scene names another, as in `ann.on(2)`.
pub fn cast(stages: Int = 1) -> Cast {
  manager = signed_in("manager")
  stage_ids = List.filled_by(stages, i => add_stage(manager, "Stage {i + 1}"))
  Cast {
    manager,
    ann: producing(invited("ann"), "Night Train", stage_ids),
    bo: producing(invited("bo"), "Red Harvest", stage_ids),
    cy: producing(invited("cy"), "Moonfall", stage_ids),
  }
}

// March    8  9 10 11 12 13
// Ann      1  1  1
// Bo             2  1
// Cy          2  3  2  1  1
pub fn lined_up() -> Cast {
  everyone = cast()
  everyone.ann.hold(8, 10)
  everyone.bo.hold(10, 11)
  everyone.cy.hold(9, 13)
  everyone
}

// Ann is behind Bo on Stage 1 for March 9–12, behind Cy on Stage 2 for March 11–15, and first on
// Stage 3 for March 15.
pub fn ann_behind_on_two_stages() -> Cast {
  everyone = cast(stages: 3)
  everyone.bo.hold(9, 12)
  everyone.cy.on(2).hold(11, 15)
  for choice in everyone.anns_ten_days() { everyone.ann.client.send(Server.holds.place(choice)) }
  everyone
}

// She has challenged for all ten days, and Bo has released. This also gives the challenge's id.
pub fn challenge_waiting_on_cy() -> (Cast, Text) {
  everyone = ann_behind_on_two_stages()
  id = everyone.ann.challenge_for(everyone.anns_ten_days())
  everyone.bo.give_way(id)
  (everyone, id)
}

// On Stage 1 the line is Bo, Ann, Cy for March 9–12, and on Stage 2 it's Ann, Bo for March 11–15.
// On Stage 3, Ann holds March 15 and has booked March 20.
pub fn ann_with_holds_and_a_booking() -> Cast {
  everyone = cast(stages: 3)
  Cast { ann, bo, cy, .. } = everyone
  for it in [bo, ann, cy] { it.hold(9, 12) }
  for it in [ann.on(2), bo.on(2)] { it.hold(11, 15) }
  for day in [15, 20] { ann.on(3).hold(day, day) }
  ann.on(3).book(20, 20)
  everyone
}

// In each of the last three, Ann holds these ten days.
pub fn Cast.anns_ten_days(self) -> List<Choice> {
  [@ann.days(9, 12), @ann.on(2).days(11, 15), @ann.on(3).days(15, 15)]
}

pub const ten_days_in_words = "Mar 9–12 on Stage 1, Mar 11–15 on Stage 2 and Mar 15 on Stage 3"

// ## What the manager does

// The manager removes all of Ann's holds. This returns how many days that was.
pub fn Cast.remove_all(self) -> Int { @manager.send(Server.holds.remove_all(@ann.production_id)) }

// Gives a production's ranks on each stage from March 9 to 20, as the manager sees them.
pub fn Cast.ranks_of(self, producer: Producer) -> List<Text> {
  Producer { ..producer, client: @manager }.ranks_by_stage(9, 20)
}

// Disabling someone signs them out, so they need a new client once they're enabled.
pub fn set_disabled(manager: TestClient, name: Str, is_disabled: Bool) {
  manager.send(Server.people.set_disabled(id_of(manager, name), is_disabled))
}

pub fn add_stage(manager: TestClient, name: StageName) -> Text {
  manager.send(Server.stages.add(StageDetails { name, area: 18_000, features: "" }))
}

// ## What a producer does

// Adds a production, which acts on the first of the stages.
pub fn producing(client: TestClient, title: Title, stage_ids: [Text]) -> Producer {
  production_id = client.send(Server.productions.add(title))
  Producer { client, production_id, stage_id: stage_ids[0], stage_ids }
}

pub fn Producer.also_producing(self, title: Title) -> Producer {
  Producer { ..self, production_id: @client.send(Server.productions.add(title)) }
}

// These two give the same production on other stages, which are numbered from 1.
pub fn Producer.on(self, stage: Int) -> Producer {
  Producer { ..self, stage_id: @stage_ids[stage - 1] }
}

pub fn Producer.on_each(self, stages: [Int]) -> List<Producer> { stages.map(it => @on(it)) }

// These take the first and the last of some days in March.
pub fn Producer.days(self, first: Int, last: Int) -> Choice {
  Choice {
    production_id: @production_id,
    stage_id: @stage_id,
    dates: march(first).through(march(last)),
  }
}

pub fn Producer.hold(self, first: Int, last: Int) {
  @client.send(Server.holds.place(@days(first, last)))
}

pub fn Producer.release(self, first: Int, last: Int) {
  @client.send(Server.holds.release(@days(first, last)))
}

pub fn Producer.book(self, first: Int, last: Int) {
  @client.send(Server.holds.book(@days(first, last)))
}

pub fn shoot_of(choices: [Choice]) -> Shoot {
  Shoot { production_id: choices[0].production_id, stages: choices.map(it => it.stage()) }
}

// These two return the challenge's id.
pub fn Producer.challenge(self, first: Int, last: Int) -> Text {
  @challenge_for([@days(first, last)])
}

pub fn Producer.challenge_for(self, choices: [Choice]) -> Text {
  @client.send(Server.challenges.make(shoot_of(choices)))
}

pub fn Producer.confirm(self, id: Str) {
  _ = @client.send(Server.challenges.confirm(id, @production_id))
}

pub fn Producer.give_way(self, id: Str) {
  _ = @client.send(Server.challenges.release(id, @production_id))
}

// Gives a character for each day: the rank, B if it's booked, or - if they aren't in line.
pub fn Producer.ranks(self, first: Int, last: Int) -> Text {
  held = @client.send(Server.holdings.one(@production_id, @stage_id)).days
  var text = ""
  for date in march(first).through(march(last)) {
    text += match held.first_where(day => day.date == date) {
      some(day) if day.standing.footing is :booked => "B"
      some(day) => "{day.standing.rank}"
      none => "-"
    }
  }

  text
}

pub fn Producer.ranks_by_stage(self, first: Int, last: Int) -> List<Text> {
  List.filled_by(@stage_ids.size, i => @on(i + 1).ranks(first, last))
}

pub fn Producer.open_hold(self) -> BrowserTab {
  @client.open_tab("/holds/{@production_id}/{@stage_id}")
}
