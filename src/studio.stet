// The studio's clock, and the manager's settings for it.
import calls { Edit }
import time { Date }
import tzdata
import zone { Zone }
import server/backend { Staff }
import ./state { AnswerHours, Settings, State }

pub data HouseRules { zone_name: Text, answer_hours: AnswerHours }

fn shown(saved: Settings) -> HouseRules {
  HouseRules { zone_name: saved.zone_name, answer_hours: saved.answer_hours }
}

pub fn time_zone(db: State) -> Zone {
  tzdata.load(db.settings.zone_name) else panic("a zone is looked up before it's saved")
}

// Days begin and end at the studio, wherever the person who is asking may be.
pub fn today(db: State, now: Moment) -> Date { time_zone(db).to_local(now).date }

export query settings(_: Staff, db: State) -> HouseRules { shown(db.settings) }

export query zone_names(_: Staff, _db: State) -> List<Text> { tzdata.names() }

export mutation update(_: Staff, edit db: State, change: Edit<HouseRules>) -> HouseRules {
  wanted = change.over(shown(db.settings))
  if tzdata.load(wanted.zone_name) is none {
    fail calls.invalid("Choose a time zone from the list.", field: "zone_name")
  }

  db.settings = Settings { zone_name: wanted.zone_name, answer_hours: wanted.answer_hours }
  wanted
}
