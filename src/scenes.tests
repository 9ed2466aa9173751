// The studio that most scenes begin with. A scene starts on Monday, March 1, 2027, at 09:00 UTC.
import test_tabs { BrowserTab }
import time { Date }
import server/scenarios { TestClient }
import ./account { joined, signed_in }
import ./challenges { Shoot }
import ./holdings
import ./holds { Choice }
import ./productions { Title }
import ./stages { StageDetails }
import ./state { StageName }

pub fn march(day: Int) -> Date { Date.of(2027, 3, day) else panic("March has no such day") }

// A producer with one production, which wants days on one stage.
pub data Producer { client: TestClient, production_id: Text, stage_id: Text }

pub data Cast { manager: TestClient, ann: Producer, bo: Producer, cy: Producer }

// Lists Stage 1, and invites three producers, who hold nothing yet.
pub fn cast() -> Cast {
  manager = signed_in("manager")
  stage_id = add_stage(manager, "Stage 1")
  Cast {
    manager,
    ann: producing(joined("ann"), "Night Train", stage_id),
    bo: producing(joined("bo"), "Red Harvest", stage_id),
    cy: producing(joined("cy"), "Moonfall", stage_id),
  }
}

// March    8  9 10 11 12 13
// Ann      1  1  1
// Bo             2  1
// Cy          2  3  2  1  1
pub fn lined_up() -> Cast {
  everyone = cast()
  everyone.ann.hold(8, 10)
  everyone.bo.hold(10, 11)
  everyone.cy.hold(9, 13)
  everyone
}

// The same people, with Stages 1 to 3. `ann[0]` is Ann's production on Stage 1, and so on.
pub data Lot { manager: TestClient, ann: List<Producer>, bo: List<Producer>, cy: List<Producer> }

pub fn lot() -> Lot {
  Cast { manager, ann, bo, cy } = cast()
  ids: List<Text> = [ann.stage_id, add_stage(manager, "Stage 2"), add_stage(manager, "Stage 3")]
  Lot { manager, ann: ann.on_each(ids), bo: bo.on_each(ids), cy: cy.on_each(ids) }
}

pub fn Producer.on_each(self, stage_ids: [Text]) -> List<Producer> {
  stage_ids.map(stage_id => Producer { ..self, stage_id })
}

// Ann is behind Bo on Stage 1 for March 9–12, behind Cy on Stage 2 for March 11–15, and first on
// Stage 3 for March 15.
pub fn before_the_shoot() -> Lot {
  everyone = lot()
  everyone.bo[0].hold(9, 12)
  everyone.cy[1].hold(11, 15)
  for choice in everyone.ten_days() { everyone.ann[0].client.send(Server.holds.place(choice)) }
  everyone
}

pub fn Lot.ten_days(self) -> List<Choice> {
  [@ann[0].days(9, 12), @ann[1].days(11, 15), @ann[2].days(15, 15)]
}

// She has challenged for all ten days, and Bo has released. This also gives the challenge's id.
pub fn the_shoot() -> (Lot, Text) {
  everyone = before_the_shoot()
  id = everyone.ann[0].challenge_for(everyone.ten_days())
  everyone.bo[0].give_way(id)
  (everyone, id)
}

// On Stage 1 the line is Bo, Ann, Cy for March 9–12, and on Stage 2 it's Ann, Bo for March 11–15.
// On Stage 3, Ann holds March 15 and has booked March 20.
pub fn the_slate() -> Lot {
  everyone = lot()
  Lot { ann, bo, cy, .. } = everyone
  for it in [bo[0], ann[0], cy[0]] { it.hold(9, 12) }
  for it in [ann[1], bo[1]] { it.hold(11, 15) }
  for day in [15, 20] { ann[2].hold(day, day) }
  ann[2].book(20, 20)
  everyone
}

// The manager removes all of Ann's holds. This returns how many days that was.
pub fn Lot.remove_all(self) -> Int {
  @manager.send(Server.holds.remove_all(@ann[0].production_id))
}

// Gives a production's ranks on each stage from March 9 to 20, as the manager sees them.
pub fn Lot.ranks_of(self, stages: [Producer]) -> List<Text> {
  stages.map(it => Producer { ..it, client: @manager }.ranks(9, 20))
}

pub fn add_stage(manager: TestClient, name: StageName) -> Text {
  manager.send(Server.stages.add(StageDetails { name, area: 18_000, features: "" }))
}

pub fn producing(client: TestClient, title: Title, stage_id: Str) -> Producer {
  Producer { client, production_id: client.send(Server.productions.add(title)), stage_id }
}

// These take the first and the last of some days in March.
pub fn Producer.days(self, first: Int, last: Int) -> Choice {
  Choice {
    production_id: @production_id,
    stage_id: @stage_id,
    dates: march(first).through(march(last)),
  }
}

pub fn Producer.hold(self, first: Int, last: Int) {
  @client.send(Server.holds.place(@days(first, last)))
}

pub fn Producer.release(self, first: Int, last: Int) {
  @client.send(Server.holds.release(@days(first, last)))
}

pub fn Producer.book(self, first: Int, last: Int) {
  @client.send(Server.holds.book(@days(first, last)))
}

pub fn shoot_of(choices: [Choice]) -> Shoot {
  Shoot { production_id: choices[0].production_id, stages: choices.map(it => it.stage()) }
}

// These two return the challenge's id.
pub fn Producer.challenge(self, first: Int, last: Int) -> Text {
  @challenge_for([@days(first, last)])
}

pub fn Producer.challenge_for(self, choices: [Choice]) -> Text {
  @client.send(Server.challenges.make(shoot_of(choices)))
}

pub fn Producer.confirm(self, id: Str) {
  _ = @client.send(Server.challenges.confirm(id, @production_id))
}

pub fn Producer.give_way(self, id: Str) {
  _ = @client.send(Server.challenges.release(id, @production_id))
}

// Gives a character for each day: the rank, B if it's booked, or - if they aren't in line.
pub fn Producer.ranks(self, first: Int, last: Int) -> Text {
  held = @client.send(Server.holdings.one(@production_id, @stage_id)).days
  var text = ""
  for date in march(first).through(march(last)) {
    text += match held.first_where(day => day.date == date) {
      some(day) if day.standing.footing is :booked => "B"
      some(day) => "{day.standing.rank}"
      none => "-"
    }
  }

  text
}

pub fn Producer.open_hold(self) -> BrowserTab {
  @client.open_tab("/holds/{@production_id}/{@stage_id}")
}
