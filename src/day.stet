// One day on one stage: who is in line for it, and whether it's under challenge or booked.
//
// A rank is never saved. It's a position in the line, so there can't be a gap or a tie.
import ../share/limits { max_own_places, max_rank }

// A production that's in line, with the producer who answers for it.
pub data Holder { production_id: Text, producer_id: Text }

// The part of a challenge that each of its days has to know.
pub data Contest { challenge_id: Text, challenger: Holder, deadline: Moment }

pub type Status = penciled | challenged(Contest) | booked

// A booked day's line has just the production that booked it.
pub data Day { line: List<Holder> = [], status: Status = :penciled }
  where line.size <= max_rank and has_no_repeats(line) and suits(status, line)

fn has_no_repeats(line: [Holder]) -> Bool {
  every i in 0..line.size {
    every j in 0..i { line[i] != line[j] }
  }
}

fn suits(status: Status, line: [Holder]) -> Bool {
  match status {
    :penciled => true
    :challenged(contest) => line.has(contest.challenger)
    :booked => line.size == 1
  }
}

// Why a day can't be changed as someone asked.
pub type Refusal =
  | already_booked
  | already_held
  | own_limit
  | line_full
  | not_held
  | not_booked
  | not_first
  | under_challenge
  | committed
  | too_late

// ## Reading a day

pub fn Day.rank_of(self, holder: Holder) -> Int? {
  claim (result is none) == not @line.has(holder)
  claim if result is some(rank) { 1 <= rank <= @line.size and @line[rank - 1] == holder }

  @line.find(holder).map(position => position + 1)
}

// Each rank from one to the length of the line belongs to just one production.
pub proof fn ranks_have_no_gaps_or_ties(day: Day, one: Holder, other: Holder) {
  claim every i in 0..day.line.size { day.rank_of(day.line[i]) == i + 1 }
  claim if day.line.has(one) and one != other { day.rank_of(one) != day.rank_of(other) }
}

pub fn Day.is_first(self, holder: Holder) -> Bool { @line.size > 0 and @line[0] == holder }

pub fn Day.is_booked_for(self, holder: Holder) -> Bool { @status is :booked and @is_first(holder) }

// This is empty if the holder isn't in line.
pub fn Day.ahead_of(self, holder: Holder) -> [Holder] { @line[..(@line.find(holder) else 0)] }

pub fn Day.contest(self) -> Contest? {
  if @status is :challenged(contest) { contest } else { none }
}

pub fn Day.is_challenger(self, holder: Holder) -> Bool {
  @status is :challenged(contest) and contest.challenger == holder
}

// Whether the holder is ahead of a challenger, and so has to confirm or release.
pub fn Day.owes_answer(self, holder: Holder) -> Bool {
  @status is :challenged(contest) and @ahead_of(contest.challenger).has(holder)
}

// The job that settles a challenge may run late, so each change tests the deadline for itself.
pub fn Day.is_overdue(self, now: Moment) -> Bool {
  @status is :challenged(contest) and now >= contest.deadline
}

// ## What a producer can do to it

pub fn Day.joined(self, holder: Holder, now: Moment) -> Day {
  claim succeeds
    == (@status is not :booked
      and not @is_overdue(now)
      and not @line.has(holder)
      and @line.count(it => it.producer_id == holder.producer_id) < 2
      and @line.size < 3)
  claim if succeeds { result.line == @line + [holder] and result.status == @status }

  @check_open(now)
  if @line.has(holder) { fail Refusal.already_held }
  own_places = @line.count(it => it.producer_id == holder.producer_id)
  if own_places >= max_own_places { fail Refusal.own_limit }
  if @line.size >= max_rank { fail Refusal.line_full }
  Day { line: @line + [holder], status: @status }
}

pub fn Day.released(self, holder: Holder, now: Moment) -> Day {
  claim succeeds == @is_free_to_choose(holder, now)
  claim if succeeds {
    result.line == @line.filter(it => it != holder) and result.status == @status
  }

  @check_free_to_choose(holder, now)
  Day { line: @line.filter(it => it != holder), status: @status }
}

pub fn Day.booked(self, holder: Holder, now: Moment) -> Day {
  claim succeeds == (@is_free_to_choose(holder, now) and @line[0] == holder)
  claim if succeeds { result.line == [holder] and result.status is :booked }

  @check_free_to_choose(holder, now)
  if not @is_first(holder) { fail Refusal.not_first }
  Day { line: [holder], status: :booked }
}

pub fn Day.challenged(self, contest: Contest) -> Day {
  claim succeeds == (@status is :penciled and @line.has(contest.challenger))
  claim if succeeds {
    result.line == @line and result.status == :challenged(contest)
  }

  if @status is :booked { fail Refusal.already_booked }
  if not @line.has(contest.challenger) { fail Refusal.not_held }
  if @status is :challenged(_) { fail Refusal.under_challenge }
  Day { line: @line, status: :challenged(contest) }
}

// A holder may book or release a day unless they've committed to it, or their answer is late.
spec fn Day.is_free_to_choose(self, holder: Holder, now: Moment) -> Bool {
  @line.has(holder) and match @status {
    :penciled => true
    :challenged(contest) => contest.challenger != holder and now < contest.deadline
    :booked => false
  }
}

fn Day.check_free_to_choose(self, holder: Holder, now: Moment) {
  @check_open(now)
  if not @line.has(holder) { fail Refusal.not_held }
  if @is_challenger(holder) { fail Refusal.committed }
}

fn Day.check_open(self, now: Moment) {
  if @status is :booked { fail Refusal.already_booked }
  if @is_overdue(now) { fail Refusal.too_late }
}

// ## How a challenge ends

// The challenger gets the day.
pub fn Day.awarded(self, holder: Holder, now: Moment) -> Day {
  claim succeeds
    == (@status is :challenged(open)
      and open.challenger == holder
      and (@line[0] == holder or now >= open.deadline))
  claim if succeeds { result.line == [holder] and result.status is :booked }

  if not @is_challenger(holder) { fail Refusal.not_held }
  if not (@is_first(holder) or @is_overdue(now)) { fail Refusal.not_first }
  Day { line: [holder], status: :booked }
}

// The challenge fails, and everyone keeps their place. The day may just have been booked in answer.
pub fn Day.unchallenged(self, now: Moment) -> Day {
  claim fails == (@status is :challenged(open) and now >= open.deadline)
  claim if succeeds { result.line == @line and result.status is not :challenged(_) }
  claim if succeeds { (result.status is :booked) == (@status is :booked) }

  if @is_overdue(now) { fail Refusal.too_late }
  Day { line: @line, status: if @status is :booked { :booked } else { :penciled } }
}

// ## What a manager can do to it

// Removing a hold during a challenge could decide it, so that's refused.
pub fn Day.without_hold(self, holder: Holder) -> Day {
  claim succeeds == (@status is :penciled and @line.has(holder))
  claim if succeeds {
    result.line == @line.filter(it => it != holder) and result.status is :penciled
  }

  if @status is :booked { fail Refusal.already_booked }
  if not @line.has(holder) { fail Refusal.not_held }
  if @status is :challenged(_) { fail Refusal.under_challenge }
  Day { line: @line.filter(it => it != holder), status: :penciled }
}

pub fn Day.without_booking(self, holder: Holder) -> Day {
  claim succeeds == (@status is :booked and @line[0] == holder)
  claim if succeeds { result.line.is_empty() }

  if not @is_booked_for(holder) { fail Refusal.not_booked }
  Day {}
}
