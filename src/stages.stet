// The manager's list of stages.
import calls { Edit }
import time { Date }
import unicode
import server/backend { Staff, Tx }
import ../share/named_days { NamedDays }
import ../share/wording
import ./state { Features, Hold, SquareFeet, Stage, StageName, State }

pub data StageDetails { name: StageName, area: SquareFeet, features: Features }
pub data ListedStage { key id: Text, details: StageDetails, is_closed: Bool }

fn details_of(stage: Stage) -> StageDetails {
  StageDetails { name: stage.name, area: stage.area, features: stage.features }
}

// Gives the stages in the order that they were added.
pub fn all(db: State) -> List<ListedStage> {
  db.stages.all().to_list().map(((id, stage)) => {
    ListedStage { id, details: details_of(stage), is_closed: stage.is_closed }
  })
}

pub fn find(db: State, id: Str) -> Stage {
  db.stages.get(id) else fail calls.not_found("There's no such stage.")
}

pub fn named(db: State, hold: Hold) -> List<NamedDays> {
  hold.stages.map(it => {
    stage = db.stages.get(it.stage_id) else panic("a stage is never removed")
    NamedDays { stage_id: it.stage_id, stage: stage.name, dates: it.dates }
  })
}

// Names one of the hold's days in a refusal, with its stage if there are several.
pub fn name_day(db: State, hold: Hold, key: (Text, Date)) -> Text {
  date = wording.full_date(key.1)
  if hold.has_several_stages() { "{date} on {find(db, key.0).name}" } else { date }
}

export query list(_: Staff, db: State) -> List<ListedStage> { all(db) }

export mutation add(_: Staff, edit db: State, edit tx: Tx, details: StageDetails) -> Text {
  StageDetails { name, area, features } = details
  id = tx.new_id()
  check_name_is_free(db, id, name)
  db.stages.insert(id, Stage { name, area, features })
  id
}

export mutation update(
  _: Staff,
  edit db: State,
  id: Text,
  change: Edit<StageDetails>,
) -> StageDetails {
  saved = find(db, id)
  details = change.over(details_of(saved))
  StageDetails { name, area, features } = details
  check_name_is_free(db, id, name)
  db.stages.put(id, Stage { ..saved, name, area, features })
  details
}

export mutation set_closed(_: Staff, edit db: State, id: Text, is_closed: Bool) {
  db.stages.put(id, Stage { ..find(db, id), is_closed })
}

fn check_name_is_free(db: State, id: Str, name: Str) {
  wanted = unicode.name_key(name)
  if all(db).any(other => other.id != id and unicode.name_key(other.details.name) == wanted) {
    fail calls.invalid("Another stage already has that name.", field: "name")
  }
}
