// A production's days on one stage, from which to choose those to act on.
import time { Date }
import ../../src/holdings { HeldDay }
import ./marks { TileFace }
import ./week_grid { WeekGrid }

pub fn is_pickable(day: HeldDay, is_own: Bool) -> Bool {
  match day.standing.footing {
    :penciled => true
    :challenged | :behind_challenge => is_own
    :booked => not is_own
    :challenging => false
  }
}

// A day is selected if it's in both `pickable` and `chosen`. Each press leaves only pickable days
// in `chosen`, so a day that becomes pickable later doesn't join a selection that was made without
// it.
pub view DayPicker(
  days: List<HeldDay>,
  pickable: List<HeldDay>,
  this_year: Int,
  edit chosen: List<Date>,
) {
  live all = pickable.map(day => day.date)
  live firsts = pickable.filter(day => day.standing.rank == 1).map(day => day.date)
  var last_pressed: Date? = none

  fn toggle(date: Date, is_range: Bool) {
    other_end = if is_range { @last_pressed else date } else { date }
    (first, last) = if other_end < date { (other_end, date) } else { (date, other_end) }
    is_adding = not @chosen.has(date)
    @chosen = @all.filter(it => if first <= it <= last { is_adding } else { @chosen.has(it) })
    @last_pressed = date
  }

  <div class="card stack wide">
    <div class="row">
      <h2>"Rank on each day"</h2>
      if pickable.size > 1 {
        <div class="row end">
          <button class="ghost small" on.click={@chosen = @all}>"Select all"</button>
          if 0 < @firsts.size < pickable.size {
            <button class="ghost small" on.click={@chosen = @firsts}>"Only 1st"</button>
          }
          <button class="ghost small" on.click={@chosen = []}>"Clear"</button>
        </div>
      }
    </div>
    <WeekGrid dates={days.map(day => day.date)} this_year={this_year}>
      view tile(position) {
        day = days[position]
        <button
          class="plain mark tile rank-{day.standing.rank} is-{day.standing.footing.name}"
          disabled={not pickable.has(day)}
          aria-pressed={pickable.has(day) and @chosen.has(day.date)}
          on.click={toggle(day.date, event.shift)}
        >
          <TileFace day={day} this_year={this_year}/>
        </button>
      }
    </WeekGrid>
    if pickable.size > 1 {
      <small class="muted">
        "Press a day to select it or leave it out."
        <span class="wide-only">" Hold Shift for a range."</span>
      </small>
    }
  </div>
}
