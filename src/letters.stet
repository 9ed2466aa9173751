// Puts a producer's news into words for a mail. Mail gets forwarded, so it leaves out even their
// own titles.
import ../share/happening { Happening }
import ../share/named_days
import ../share/wording
import ./owing
import ./stages
import ./state { Hold, State }
import ./studio

pub data Letter { subject: Text, text: Text }

// The mail may have been held up, so this goes by how the days stand now.
pub fn write(db: State, hold: Hold, what: Happening) -> Letter {
  news: Text = "{stage_lines(db, hold).join("\n")}\n\n{what.detail}"
  if what is :challenged {
    return Letter { subject: what.headline, text: "{news} {deadline_sentence(db, hold)}" }
  }

  // Being let off some days mustn't read as being let off them all.
  if what is :let_off and owing.next_answer(db, hold.holder.producer_id) is some((owed, deadline)) {
    days = wording.and_list(stage_lines(db, owed))
    return Letter {
      subject: "You still have a challenge to answer",
      text: "{news}\n\nBut you still have to confirm or release {days}, by {studio_time(db, deadline)}.",
    }
  }

  Letter { subject: what.headline, text: news }
}

fn deadline_sentence(db: State, hold: Hold) -> Text {
  deadline = owing.deadline_for(db, hold) else return "This one has since been settled."
  "That's {studio_time(db, deadline)}."
}

fn studio_time(db: State, moment: Moment) -> Text {
  studio.time_zone(db).format("%a %b %d, %Y at %H:%M %Z", moment)
}

fn stage_lines(db: State, hold: Hold) -> List<Text> { named_days.lines(stages.named(db, hold)) }
