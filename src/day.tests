pub fn holder(name: Str) -> Holder { Holder { production_id: "{name}'s film", producer_id: name } }

pub const start = Moment.epoch()
pub const deadline = start + 48h

pub fn penciled(names: [Str]) -> Day { Day { line: names.map(holder) } }
pub fn booked_for(name: Str) -> Day { Day { line: [holder(name)], status: :booked } }

pub fn contest_by(name: Str) -> Contest {
  Contest { challenge_id: "1", challenger: holder(name), deadline }
}

pub fn challenged_by(name: Str, names: [Str]) -> Day {
  Day { line: names.map(holder), status: :challenged(contest_by(name)) }
}

test "holds line up first, second and third, and no further" {
  day = Day {}.joined(holder("ann"), start).joined(holder("bo"), start).joined(holder("cy"), start)
  expect ["ann", "bo", "cy", "di"].map(name => day.rank_of(holder(name)) else 0) == [1, 2, 3, 0]
  expect day.joined(holder("di"), start) fails Refusal.line_full
  expect day.joined(holder("bo"), start) fails Refusal.already_held
}

test "those behind move up when a hold is released" {
  expect penciled(["ann", "bo", "cy"]).released(holder("ann"), start) == penciled(["bo", "cy"])
}

test "only the first in line can book, and that ends the line" {
  day = penciled(["ann", "bo"])
  expect day.booked(holder("bo"), start) fails Refusal.not_first
  expect day.booked(holder("ann"), start) == booked_for("ann")
  expect booked_for("ann").joined(holder("bo"), start) fails Refusal.already_booked
  expect booked_for("ann").released(holder("ann"), start) fails Refusal.already_booked
}

test "an answer is in time until the very moment of the deadline" {
  day = challenged_by("bo", ["ann", "bo"])
  expect day.booked(holder("ann"), deadline - 1ms) == booked_for("ann")
  expect day.awarded(holder("bo"), deadline - 1ms) fails Refusal.not_first

  expect day.booked(holder("ann"), deadline) fails Refusal.too_late
  expect day.released(holder("ann"), deadline) fails Refusal.too_late
  expect day.unchallenged(deadline) fails Refusal.too_late
  expect day.awarded(holder("bo"), deadline) == booked_for("bo")
}

test "a challenger can't back out of a day, or take it without the others" {
  day = challenged_by("bo", ["bo"])
  expect day.released(holder("bo"), start) fails Refusal.committed
  expect day.booked(holder("bo"), start) fails Refusal.committed
}

test "a day has one challenge at a time, which a manager can't decide by removing a hold" {
  day = challenged_by("bo", ["ann", "bo", "cy"])
  expect day.challenged(contest_by("cy")) fails Refusal.under_challenge
  expect day.without_hold(holder("ann")) fails Refusal.under_challenge
}
