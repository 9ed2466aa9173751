// Lays days out as a wall calendar does, leaving out the weeks that have none of them.
import locale
import time { Date }
import ./marks { DayName }

// `tile` draws one day, and is given its position in `dates`, which have to be in order.
pub view WeekGrid(dates: List<Date>, this_year: Int, tile: view(Size)) {
  live mondays = Set.of(dates.map(date => date.monday())).keys()

  <div class="week-grid">
    <div class="week" aria-hidden="true">
      for weekday in 1..=7 { <small>{locale.weekday_name(weekday, short: true)}</small> }
    </div>
    for monday in @mondays key monday {
      <div class="week">
        for date in monday.through(monday.plus_days(6) else monday) key date {
          if dates.find(date) is some(position) {
            tile(position)
          } else {
            <span class="gap" aria-hidden="true"><DayName date={date} this_year={this_year}/></span>
          }
        }
      </div>
    }
  </div>
}
