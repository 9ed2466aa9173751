// How one day may differ after a change, whichever mutation or job made it. `State.rules` tests
// these on every day that changed. They don't use day.stet's methods, so that a mistake in one of
// those can't be in its rule too.
import server/saved_state { Tx }
import ../share/limits { max_rank }
import ./day { Day, Holder }
import ./roles { Role }

// What happened to a day, who did it, and when.
pub data DayChange { before: Day, after: Day, user_id: Text, is_manager: Bool, now: Moment }

pub fn DayChange.new(before: Day?, after: Day?, tx: Tx) -> DayChange {
  DayChange {
    before: before else Day {},
    after: after else Day {},
    user_id: tx.user_id,
    is_manager: tx.role >= Role.manager.rank(),
    now: tx.now,
  }
}

pub fn is_ahead(day: Day, one: Holder, other: Holder) -> Bool {
  any i in 0..day.line.size { day.line[i] == other and day.line[..i].has(one) }
}

fn DayChange.is_after_deadline(self) -> Bool {
  @before.status is :challenged(contest) and contest.deadline <= @now
}

fn DayChange.books_challenger(self) -> Bool {
  @before.status is :challenged(contest)
    and @after.status is :booked
    and @after.line[0] == contest.challenger
}

// Whoever is ahead of a holder was ahead of them before.
pub fn DayChange.keeps_order(self) -> Bool {
  every i in 0..@after.line.size {
    every j in 0..i {
      not @before.line.has(@after.line[i]) or is_ahead(@before, @after.line[j], @after.line[i])
    }
  }
}

pub fn DayChange.adds_only(self, may_join: fn(Holder) -> Bool) -> Bool {
  @after.line.all(holder => @before.line.has(holder) or may_join(holder))
}

pub fn DayChange.adds_only_own_holds(self) -> Bool {
  @adds_only(holder => holder.producer_id == @user_id)
}

// A rival has to be in line to challenge. An earlier release may have saved a line that shuts them
// out, so this only stops anyone from joining to make one.
pub fn DayChange.leaves_rivals_a_place(self) -> Bool {
  @adds_only(holder => {
    @after.line.size < max_rank or @after.line.any(it => it.producer_id != holder.producer_id)
  })
}

pub fn DayChange.takes_no_place_unfairly(self) -> Bool {
  @before.line.all(holder => {
    @after.line.has(holder)
      or holder.producer_id == @user_id
      or (@is_manager and @before.status is not :challenged(_))
      or (@after.status is :booked and is_ahead(@before, @after.line[0], holder))
      or (@is_after_deadline() and @books_challenger())
  })
}

pub fn DayChange.books_only_the_willing(self) -> Bool {
  @after.status is not :booked
    or @after == @before
    or @after.line[0].producer_id == @user_id
    or @books_challenger()
}

pub fn DayChange.keeps_bookings(self) -> Bool {
  @before.status is not :booked or @after == @before or @is_manager
}

pub fn DayChange.ignores_late_answers(self) -> Bool {
  not @is_after_deadline() or @after == @before or @books_challenger()
}

pub fn DayChange.keeps_deadlines(self, answer_time: Duration) -> Bool {
  :challenged(contest) = @after.status else return true
  match @before.status {
    :challenged(earlier) => contest.deadline == earlier.deadline
    else => contest.deadline == @now + answer_time
  }
}

// The rules that hold whatever is saved about the challenges, which is all but the one on
// deadlines.
pub fn DayChange.is_lawful(self) -> Bool {
  @keeps_order()
    and @adds_only_own_holds()
    and @leaves_rivals_a_place()
    and @takes_no_place_unfairly()
    and @books_only_the_willing()
    and @keeps_bookings()
    and @ignores_late_answers()
}
