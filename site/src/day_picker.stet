// A production's days on one stage, from which to choose those to act on.
import time { Date }
import ../../src/holdings { HeldDay }
import ./marks { TileFace }
import ./week_grid { WeekGrid }

// Every day in `pickable` is chosen, unless it's in `left_out`.
pub view DayPicker(days: List<HeldDay>, pickable: List<HeldDay>, edit left_out: List<Date>) {
  live later_ranks = pickable.filter(day => day.standing.rank > 1).map(day => day.date)
  var last_pressed: Date? = none

  fn toggle(date: Date, is_range: Bool) {
    other_end = if is_range { @last_pressed else date } else { date }
    range = if other_end < date { other_end.through(date) } else { date.through(other_end) }
    if @left_out.has(date) {
      @left_out.retain(it => not range.has(it))
    } else {
      @left_out.extend(range)
    }

    @last_pressed = date
  }

  <div class="card stack wide">
    <div class="row">
      <h2>"Rank on each day"</h2>
      if pickable.size > 1 {
        <div class="row end">
          <button class="ghost small" on.click={@left_out = []}>"Select all"</button>
          if 0 < @later_ranks.size < pickable.size {
            <button class="ghost small" on.click={@left_out = @later_ranks}>"Only 1st"</button>
          }
          <button class="ghost small" on.click={@left_out = pickable.map(day => day.date)}>
            "Clear"
          </button>
        </div>
      }
    </div>
    <WeekGrid dates={days.map(day => day.date)}>
      view tile(position) {
        day = days[position]
        <button
          class="plain mark tile rank-{day.standing.rank} is-{day.standing.footing.name}"
          disabled={not pickable.has(day)}
          aria-pressed={pickable.has(day) and not @left_out.has(day.date)}
          on.click={toggle(day.date, event.shift)}
        >
          <TileFace day={day}/>
        </button>
      }
    </WeekGrid>
    if pickable.size > 1 {
      <small class="muted">
        "Press a day to select it or leave it out."
        <span class="wide-only">" Hold Shift for a range."</span>
      </small>
    }
  </div>
}
