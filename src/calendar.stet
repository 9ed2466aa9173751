// Four weeks of every stage. Everyone gets the same bars, but only with the names that they may
// see.
import calls
import time { Date }
import server/backend { Now, User }
import ../share/standing { Standing }
import ../share/wording { Run }
import ./access
import ./stages { ListedStage }
import ./state { State }
import ./stretches { Stretch }
import ./studio

pub data Named { id: Text, title: Text }

// `production` is none if it's a rival.
pub data Bar { run: Run, standing: Standing, production: Named? }
pub data StageRow { stage: ListedStage, bars: List<Bar> }
pub data Weeks { today: Date, shown: Run, rows: List<StageRow> }

const days_shown = 28

// Begins with the week that has the date `from` in it, or else this week.
export query weeks(user: User, db: State, now: Now, from: Date?) -> Weeks {
  today = studio.today(db, now)
  wanted = from else today
  if (wanted.year - today.year).abs() > 100 {
    fail calls.not_found("The calendar doesn't go that far.")
  }

  first = wanted.monday()
  shown = Run { first, last: first.plus_days(days_shown - 1) else panic("that's within a century") }
  rows = stages.all(db).map(stage => StageRow { stage, bars: bars_of(db, user, stage.id, shown) })
  Weeks {
    today,
    shown,
    rows: rows.filter(row => not (row.stage.is_closed and row.bars.is_empty())),
  }
}

fn bars_of(db: State, user: User, stage_id: Str, shown: Run) -> List<Bar> {
  days = db.days.all().from((stage_id, shown.first)).through((stage_id, shown.last)).to_list()
  stretches.of(days).map(stretch => bar_of(db, user, stretch))
}

fn bar_of(db: State, user: User, stretch: Stretch) -> Bar {
  id = stretch.holder.production_id
  production = access.production(db, user, id).map(found => Named { id, title: found.title })
  Bar { run: stretch.run, standing: stretch.standing, production }
}
