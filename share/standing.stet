// Where a production stands on one day.
import ./wording

pub type Footing =
  | penciled
  | challenged  // It's ahead of a challenger, and has to answer.
  | challenging
  | behind_challenge  // It has no say in the challenge, but can't make another until that ends.
  | booked

pub data Standing { rank: Int, footing: Footing }

pub fn Standing.label(self) -> Text {
  if @footing is :booked { "Booked" } else { wording.ordinal(@rank) }
}

pub fn Standing.description(self) -> Text {
  match @footing {
    :penciled => "{@label()} hold"
    :challenged => "{@label()} hold, challenged"
    :challenging => "{@label()} hold, challenging"
    :behind_challenge => "{@label()} hold, behind a challenge"
    :booked => "Firm booking"
  }
}
