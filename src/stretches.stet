// Joins days into the stretches that people think of as one hold or one booking.
import time { Date }
import ../share/standing { Footing, Standing }
import ../share/wording { Run }
import ./day { Day, Holder }
import ./day_rules

// Days in a row on which a production's standing is the same.
pub data Stretch { holder: Holder, standing: Standing, run: Run }

pub fn standing_of(on: Day, holder: Holder) -> Standing? {
  claim (result is none) == not on.line.has(holder)
  claim if result is some(Standing { rank, footing }) {
    1 <= rank <= on.line.size
      and on.line[rank - 1] == holder
      and (footing is :booked) == (on.status is :booked)
      // Nobody who has to answer is shown anything else.
      and (footing is :challenged)
        == (on.status is :challenged(contest)
          and day_rules.is_ahead(on, holder, contest.challenger))
  }

  Standing { rank: try on.rank_of(holder), footing: footing_of(on, holder) }
}

fn footing_of(on: Day, holder: Holder) -> Footing {
  match on.status {
    :penciled => :penciled
    :challenged(_) if on.is_challenger(holder) => :challenging
    :challenged(_) if on.owes_answer(holder) => :challenged
    :challenged(_) => :behind_challenge
    :booked => :booked
  }
}

// Takes one stage's days in order, and gives their stretches by first day and then by rank.
pub fn of(days: [((Text, Date), Day)]) -> List<Stretch> {
  var found = List<Stretch>()
  var latest = Map<(Holder, Standing), Int>()  // Each value is a position in `found`.
  for ((_, date), saved) in days {
    for holder in saved.line {
      place = standing_of(saved, holder) else panic("they're in this line")
      if latest.get((holder, place)) is some(at) and found[at].run.is_followed_by(date) {
        found[at].run.last = date
      } else {
        latest[(holder, place)] = found.size
        found.push(Stretch { holder, standing: place, run: Run { first: date, last: date } })
      }
    }
  }

  found
}
