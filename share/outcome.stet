// How a challenge has ended, if it has.
pub type Outcome =
  | open
  | won
  | lost        // Someone ahead booked.
  | taken_over  // Someone ahead confirmed, and is now challenging those ahead of them.
  | called_off  // A manager ended it.
