// Challenges, as each side sees them. Only a manager's card names more than one production.
import server/backend { Now, User }
import ../share/named_days { NamedDays }
import ../share/outcome { Outcome }
import ./access
import ./calendar { Named }
import ./day { Holder }
import ./schedule
import ./stages
import ./state { Challenge, Hold, State }

// `owed` has the days that a production has yet to confirm or release, and `stage_id` is a stage
// that it was asked about.
pub data Respondent { production: Named, stage_id: Text, owed: List<NamedDays>, is_first: Bool }

// `waiting_on` has the names of the stages on which someone is still ahead.
pub type Side =
  | challenger(production: Named, asked: Int, waiting: Int, waiting_on: List<Text>)
  | asked(Respondent)
  | manager(challenger: Named, respondents: List<Respondent>)

// `minutes_left` is by the server's clock, since that's the one that decides. It's none once it's
// too late to answer.
pub data Card {
  id: Text,
  production_id: Text,
  stages: List<NamedDays>,
  deadline: Moment,
  minutes_left: Int?,
  outcome: Outcome,
  side: Side,
}

// Gives the nearest deadline first.
export query open(user: User, db: State, now: Now) -> List<Card> {
  db.challenges
    .all_by(it => it.due.index)
    .to_list()
    .flat_map(((id, saved)) => cards(db, user, id, saved, now))
}

const most_ended_shown = 20

// Gives the newest first.
export query ended(user: User, db: State, now: Now) -> List<Card> {
  var found = List<Card>()
  for id in access.challenge_ids(db, user) {
    if found.size >= most_ended_shown { break }
    saved = schedule.saved_challenge(db, id)
    if saved.outcome is not :open { found.append(cards(db, user, id, saved, now)) }
  }

  found
}

// A producer gets a card for each of their productions that has a part in the challenge.
fn cards(db: State, user: User, id: Str, saved: Challenge, now: Moment) -> List<Card> {
  sides(db, user, saved).map(((hold, side)) => Card {
    id,
    production_id: hold.holder.production_id,
    stages: stages.named(db, hold),
    deadline: saved.deadline,
    minutes_left: if saved.outcome is :open and now < saved.deadline {
      (saved.deadline - now).ms() / 1m.ms()
    } else {
      none
    },
    outcome: saved.outcome,
    side,
  })
}

fn sides(db: State, user: User, saved: Challenge) -> List<(Hold, Side)> {
  Challenge { wanted, asked, .. } = saved
  var found = List<(Hold, Side)>()
  if access.is_manager(user) {
    everyone = asked.map(hold => respondent(db, user, hold, wanted.holder))
    found.push((wanted, :manager(named(db, user, wanted.holder), everyone)))
  } else if access.is_own(user, wanted.holder) {
    ahead = schedule.holds_ahead(db, wanted)
    waiting_on = stages.named(db, wanted)
      .filter(days => ahead.any(hold => hold.stages.any(it => it.stage_id == days.stage_id)))
      .map(days => days.stage)
    production = named(db, user, wanted.holder)
    found.push((wanted, :challenger(production, asked.size, ahead.size, waiting_on)))
  }

  for hold in asked {
    if access.is_own(user, hold.holder) {
      found.push((hold, :asked(respondent(db, user, hold, wanted.holder))))
    }
  }

  found
}

// Nobody jumps the line, so this only has to read the days that they were asked about.
fn respondent(db: State, user: User, asked: Hold, challenger: Holder) -> Respondent {
  owed = schedule.days_ahead(db, asked.holder, Hold { ..asked, holder: challenger })
  Respondent {
    production: named(db, user, asked.holder),
    stage_id: (owed.stages.first() else asked.stages[0]).stage_id,
    owed: stages.named(db, owed),
    is_first: schedule.holds_ahead(db, owed).is_empty(),
  }
}

fn named(db: State, user: User, holder: Holder) -> Named {
  Named { id: holder.production_id, title: access.title(db, user, holder) }
}
