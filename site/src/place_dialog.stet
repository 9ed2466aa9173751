// Where a producer pencils in dates, and sees the rank that each would get.
import calls
import time { Date }
import widgets/dialog
import widgets/toasts
import ../../share/limits { max_days_ahead }
import ../../share/wording { Run }
import ../../src/holds { Choice, Dates }
import ../../src/offers { DayOffer }
import ../../src/productions { OwnProduction }
import ../../src/stages { ListedStage }
import ./layout { Field }
import ./marks { DayName }
import ./production_dialogs { NewProductionForm }
import ./week_grid { WeekGrid }

// The stage and the days that the form begins with.
pub data Sketch { stage_id: Text, run: Run }

pub view PlaceDialog(
  sketch: Sketch,
  mine: List<OwnProduction>,
  open_stages: List<ListedStage>,
  this_year: Int,
  on.close,
) {
  <dialog.Dialog class="place" aria-label="New hold" on.close={on.close()}>
    if mine.is_empty() {
      <NewProductionForm on.add={} on.cancel={on.close()}/>
    } else {
      <PlaceForm
        sketch={sketch}
        mine={mine}
        open_stages={open_stages}
        this_year={this_year}
        on.close={on.close()}
      />
    }
  </dialog.Dialog>
}

view PlaceForm(
  sketch: Sketch,
  mine: List<OwnProduction>,
  open_stages: List<ListedStage>,
  this_year: Int,
  on.close,
) {
  var production_id: Text = mine.last()?.id else ""
  var stage_id = sketch.stage_id
  var first: Date? = sketch.run.first
  var last: Date? = sketch.run.last
  var skips_weekends = false

  live choice = dates_between(@first, @last, @skips_weekends).map(dates => {
    Choice { production_id: @production_id, stage_id: @stage_id, dates }
  })

  <div class="stack">
    <h2>"Pencil in dates"</h2>
    <div class="pairs">
      <label>
        "Production"
        <select value={edit @production_id}>
          for production in mine {
            <option value={production.id}>{production.title}</option>
          }
        </select>
      </label>
      <label>
        "Stage"
        <select value={edit @stage_id}>
          for stage in open_stages { <option value={stage.id}>{stage.details.name}</option> }
        </select>
      </label>
      <Field label="First day" type="date" value={edit @first}/>
      <Field label="Last day" type="date" value={edit @last}/>
    </div>
    <label><input type="checkbox" checked={edit @skips_weekends}/> "Leave out weekends"</label>
    if @choice is some(choice) {
      <Preview choice={choice} this_year={this_year} on.close={on.close()}/>
    } else {
      <p class="alert" role="status">"Choose at least one day, and at most three years."</p>
      <footer><button on.click={on.close()}>"Cancel"</button></footer>
    }
  </div>
}

fn dates_between(first: Date?, last: Date?, skips_weekends: Bool) -> Dates? {
  run = Run { first: try first, last: try last }
  if run.size() > max_days_ahead + 1 { return none }
  Dates.of(run.dates().filter(date => not skips_weekends or date.weekday() <= 5))
}

view Preview(choice: Choice, this_year: Int, on.close) {
  live answer = Server.offers.for_days(choice)
  live free_dates = (@answer else []).filter(it => it.offer is :rank(_)).map(it => it.date)

  fn place() {
    dates = Dates.of(@free_dates) else return
    await Server.holds.place(Choice { ..choice, dates })
    toasts.show("Penciled in {wording.date_list(dates)}.", kind: :success)
    await on.close()
  }

  if @answer.failure is some(refusal) {
    <p class="alert warning" role="status">{refusal.message}</p>
  } else if @answer is some(days) {
    <div class="offers">
      <WeekGrid dates={days.map(it => it.date)} this_year={this_year}>
        view tile(position) { <OfferTile day={days[position]} this_year={this_year}/> }
      </WeekGrid>
    </div>
    if @free_dates.size < days.size {
      <p class="muted">
        "That leaves out {wording.day_count(days.size - @free_dates.size)} that can't take this hold."
        if days.any(it => it.offer is :own_limit) {
          " Your productions may have at most two of the three places on a day."
        }
      </p>
    }
  } else {
    <div class="skeleton offers"></div>
  }
  <footer>
    <button on.click={on.close()}>"Cancel"</button>
    <button class="primary" disabled={@free_dates.is_empty()} on.click={await place()}>
      "Hold {wording.day_count(@free_dates.size)}"
    </button>
  </footer>
}

view OfferTile(day: DayOffer, this_year: Int) {
  live rank = if day.offer is :rank(offered) { offered } else { 0 }

  <div class="mark tile rank-{@rank}" class.rival={@rank == 0}>
    <DayName date={day.date} this_year={this_year}/>
    <b>
      match day.offer {
        :rank(offered) => "{wording.ordinal(offered)}"
        :already_held => "Yours"
        :own_limit => "Limit"
        :full => "Full"
        :booked => "Booked"
      }
    </b>
  </div>
}
