// How a standing looks, wherever it's shown. The colors are in style.css, under `.mark`.
import icons { Icon }
import ../../share/standing { Footing }
import ../../share/wording
import ../../src/holdings { HeldDay }

// The icon says what the color does, for those who can't tell the colors apart.
pub view FootingIcon(footing: Footing) {
  match footing {
    :booked => <Icon name={icons.lock}/>
    :challenged => <Icon name={icons.alarm_clock}/>
    :challenging => <Icon name={icons.zap}/>
    :penciled | :behind_challenge => {}
  }
}

pub view TileFace(day: HeldDay) {
  <small>"{wording.month_and_day(day.date)} "</small>
  <b><FootingIcon footing={day.standing.footing}/>{day.standing.label()}</b>
  if day.standing.footing is :challenged | :challenging {
    <span class="sr-only">", {day.standing.footing.name}"</span>
  }
}
