// The manager's list of every hold and firm booking.
import fields
import time { Date }
import server/backend { Now, User }
import ./access
import ./stages { ListedStage }
import ./state { State }
import ./stretches { Stretch }
import ./studio
import ../share/standing { Footing }

pub data LedgerRow {
  production_id: Text,
  title: Text,
  producer: Text,
  stage_id: Text,
  stage: Text,
  first: Date,
  last: Date,
  days: Int,
  rank: Int,
  footing: Footing,
  status: Text,
}

pub LedgerRow is fields.Fields

export query rows(user: User, db: State, now: Now, with_past: Bool) -> List<LedgerRow> {
  access.check_may_see_all(user)
  today = studio.today(db, now)
  stages.all(db).flat_map(stage => {
    on_stage = db.days.all().under(stage.id)
    days = if with_past { on_stage.to_list() } else { on_stage.from((stage.id, today)).to_list() }
    stretches.of(days).map(stretch => row(db, user, stage, stretch))
  })
}

fn row(db: State, user: User, stage: ListedStage, stretch: Stretch) -> LedgerRow {
  LedgerRow {
    production_id: stretch.holder.production_id,
    title: access.title(db, user, stretch.holder),
    producer: access.name(db, user, stretch.holder.producer_id),
    stage_id: stage.id,
    stage: stage.details.name,
    first: stretch.run.first,
    last: stretch.run.last,
    days: stretch.run.size(),
    rank: stretch.standing.rank,
    footing: stretch.standing.footing,
    status: stretch.standing.description(),
  }
}
