// Something that happened to a production's days. None of it says anything about who a rival is.
pub table Happening | headline: Str                      | detail: Str {
  held              | "Hold placed"                      | ""
  released          | "Days released"                    | ""
  booked            | "Firmly booked"                    | ""
  challenging       | "Challenge made"                   | ""
  moved_up          | "You moved up in line"             | "A production ahead of you has left."
  challenged        | "You've been challenged"           | "Confirm or release these days before the deadline."
  let_off           | "No answer needed"                 | "The challenge for these days is over, and you keep your place."
  won               | "You won your challenge"           | "All of these days are now firmly booked for you."
  lost              | "Your challenge failed"            | "Someone ahead confirmed. You keep your place on any days that aren't booked."
  called_off        | "Your challenge was called off"    | "The studio ended it, and you keep your place."
  missed            | "You missed the deadline"          | "These days went to the challenger."
  bumped            | "Your hold has ended"              | "A production ahead of you booked these days."
  removed           | "The studio removed your hold"     | "You're no longer in line for these days."
  canceled          | "The studio canceled your booking" | "These days are open to new holds."
}

// Whether it's something other than what the producer did themselves.
pub fn Happening.is_news(self) -> Bool { not (self is :held | :released | :booked | :challenging) }
