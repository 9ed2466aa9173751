// What a producer has at stake. Nobody is made a manager until they have nothing.
import time { Date }
import ./state { Challenge, State }
import ./studio

pub type Stake = days_to_come | open_challenge

// Roles seldom change, so this reads every row, which a proof can follow.
pub fn find(db: State, producer_id: Str, now: Moment) -> Stake? {
  claim (result is none)
    == ((every key: (Text, Date) {
      key.1 < studio.today(db, now) or db.day_at(key).line.all(it => it.producer_id != producer_id)
    })
      and every id: Text {
        if db.challenges.row(id) is some(Challenge { wanted, asked, outcome: :open, .. }) {
          wanted.holder.producer_id != producer_id
            and asked.all(it => it.holder.producer_id != producer_id)
        }
      })

  today = studio.today(db, now)
  has_days = db.days.all().keys().any(((stage_id, date)) => {
    date >= today and db.day(stage_id, date).line.any(it => it.producer_id == producer_id)
  })

  if has_days { return :days_to_come }
  has_challenge = db.challenges.all().keys().any(id => {
    db.challenges.read(id, saved => saved.outcome is :open and has_part(saved, producer_id)) == true
  })

  if has_challenge { :open_challenge } else { none }
}

// Someone who was asked keeps their part until it ends, even if they've released their days.
fn has_part(saved: Challenge, producer_id: Str) -> Bool {
  saved.wanted.holder.producer_id == producer_id
    or saved.asked.any(it => it.holder.producer_id == producer_id)
}
