// How a standing looks, wherever it's shown. The colors are in style.css, under `.mark`.
import icons { Icon }
import ../../share/standing { Footing }

// The icon says what the color does, for those who can't tell the colors apart.
pub view FootingIcon(footing: Footing) {
  match footing {
    :booked => <Icon name={icons.lock}/>
    :challenged => <Icon name={icons.alarm_clock}/>
    :challenging => <Icon name={icons.zap}/>
    :penciled | :behind_challenge => {}
  }
}
