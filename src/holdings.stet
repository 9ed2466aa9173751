// What a production holds or has booked on each stage, from today on.
import time { Date }
import server/backend { Now, User }
import ../share/standing { Standing }
import ./access
import ./day { Holder }
import ./stages
import ./state { State }
import ./stretches
import ./studio

pub data HeldDay { key date: Date, standing: Standing }

pub data Holding {
  production_id: Text,
  title: Text,
  producer: Text,
  stage_id: Text,
  stage: Text,
  is_own: Bool,
  has_other_stages: Bool,
  may_remove_all: Bool,
  answer_hours: Int,
  this_year: Int,  // at the studio
  days: List<HeldDay>,
}

export query one(user: User, db: State, now: Now, production_id: Text, stage_id: Text) -> Holding {
  holder = access.visible_holder(db, user, production_id)
  today = studio.today(db, now)
  holding(db, user, holder, stage_id, upcoming_days(db, holder, today), today)
}

// Gives the soonest first.
export query mine(user: User, db: State, now: Now) -> List<Holding> {
  today = studio.today(db, now)
  var found = List<Holding>()
  for id in access.own_production_ids(db, user) {
    holder = access.own_holder(db, user.id, id)
    keys = upcoming_days(db, holder, today)
    for stage_id in Set.of(keys.map(key => key.0)) {
      found.push(holding(db, user, holder, stage_id, keys, today))
    }
  }

  found.sorted_by(it => it.days[0].date)
}

pub fn upcoming_days(db: State, holder: Holder, today: Date) -> List<(Text, Date)> {
  claim every key: (Text, Date) {
    result.has(key)
      == (key.1 >= today
        and db.day_at(key).line.any(it => it.production_id == holder.production_id))
  }

  db.days
    .all_with_key(it => it.production, holder.production_id)
    .keys()
    .filter(key => key.1 >= today)
}

// `keys` has the production's upcoming days on every stage.
fn holding(
  db: State,
  user: User,
  holder: Holder,
  stage_id: Str,
  keys: [(Text, Date)],
  today: Date,
) -> Holding {
  dates = keys.filter(key => key.0 == stage_id).map(key => key.1)
  Holding {
    production_id: holder.production_id,
    title: access.title(db, user, holder),
    producer: access.name(db, user, holder.producer_id),
    stage_id,
    stage: stages.find(db, stage_id).name,
    is_own: access.is_own(user, holder),
    has_other_stages: dates.size < keys.size,
    may_remove_all: access.is_manager(user)
      and keys.any(key => db.day(key.0, key.1).status is not :booked),
    answer_hours: db.settings.answer_hours,
    this_year: today.year,
    days: dates.filter_map(date => {
      HeldDay { date, standing: try stretches.standing_of(db.day(stage_id, date), holder) }
    }),
  }
}
