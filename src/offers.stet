// What a producer would get by holding some days, so that they can see it before they do.
import time { Date }
import server/backend { Now, User }
import ./access
import ./day { Day, Holder }
import ./holds { Choice }
import ./state { State }

pub type Offer = rank(Int) | already_held | own_limit | full | booked
pub data DayOffer { key date: Date, offer: Offer }

export query for_days(user: User, db: State, now: Now, choice: Choice) -> List<DayOffer> {
  holder = access.own_holder(db, user.id, choice.production_id)
  access.check_may_hold(user.role)
  holds.checked_hold(db, holder, choice, now).keys().map(((stage_id, date)) => {
    DayOffer { date, offer: offer_for(db.day(stage_id, date), holder, now) }
  })
}

fn offer_for(saved: Day, holder: Holder, now: Moment) -> Offer {
  joined = saved.joined(holder, now) catch refusal {
    return match refusal {
      :already_held => :already_held
      :own_limit => :own_limit
      :line_full => :full
      else => :booked
    }
  }

  :rank(joined.line.size)
}
