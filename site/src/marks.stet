// How a standing looks, wherever it's shown. The colors are in style.css, under `.mark`.
import icons { Icon }
import time { Date }
import ../../share/standing { Footing }
import ../../share/wording
import ../../src/holdings { HeldDay }

// The icon says what the color does, for those who can't tell the colors apart.
pub view FootingIcon(footing: Footing) {
  match footing {
    :booked => <Icon name={icons.lock}/>
    :challenged => <Icon name={icons.alarm_clock}/>
    :challenging => <Icon name={icons.zap}/>
    :penciled | :behind_challenge => {}
  }
}

// A year has a line of its own, since a phone's tile has no room for it beside the day.
pub view DayName(date: Date, this_year: Int) {
  <small>"{wording.month_and_day(date)} "</small>
  if date.year != this_year { <small>"{date.year} "</small> }
}

pub view TileFace(day: HeldDay, this_year: Int) {
  <DayName date={day.date} this_year={this_year}/>
  <b><FootingIcon footing={day.standing.footing}/>{day.standing.label()}</b>
  if day.standing.footing is :challenged | :challenging {
    <span class="sr-only">", {day.standing.footing.name}"</span>
  }
}
