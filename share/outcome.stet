// How a challenge has ended, if it has.
pub type Outcome =
  | open
  | won
  | lost  // Someone ahead booked.
  // Someone ahead confirmed, and is now challenging those ahead of them.
  | taken_over(next_id: Text)
  | called_off  // A manager ended it, or disabled the challenger.
