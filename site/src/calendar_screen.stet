// The first screen, which has four weeks of every stage.
import icons { Icon }
import time { Date }
import widgets/menus
import ../../share/wording { Run }
import ../../src/account
import ../../src/calendar { Weeks }
import ../../src/productions
import ./layout { Empty, Field }
import ./place_dialog { PlaceDialog, Sketch }
import ./shell { Shell }
import ./timeline { Legend, Timeline }

view CalendarScreen(edit from: Date? = none) at "/" in Shell {
  live me = await Server.account.me()
  live weeks = await Server.calendar.weeks(@from)
  live is_producer = @me.role is :producer
  live mine = await Server.productions.mine()
  live open_stages = @weeks.rows.map(row => row.stage).filter(stage => not stage.is_closed)
  var sketch: Sketch? = none

  fn start_hold() {
    day = if @weeks.shown.first > @weeks.today { @weeks.shown.first } else { @weeks.today }
    @sketch =
      @open_stages.first().map(it => Sketch { stage_id: it.id, run: Run { first: day, last: day } })
  }

  <title>"Stage calendar"</title>
  <header>
    <hgroup><h1>"Stage calendar"</h1><p>{wording.date_list(@weeks.shown.dates())}</p></hgroup>
    <WeekPicker weeks={@weeks} from={edit @from}/>
    if @is_producer and not @open_stages.is_empty() {
      <button class="primary" on.click={start_hold()}>
        <Icon name={icons.pencil_line}/>"Place a hold"
      </button>
    }
  </header>
  if @is_producer and @sketch is some(sketch) {
    <PlaceDialog
      sketch={sketch}
      mine={@mine}
      open_stages={@open_stages}
      this_year={@weeks.today.year}
      on.close={@sketch = none}
    />
  }
  if @weeks.rows.is_empty() {
    <Empty title="No stages yet">
      if @is_producer {
        <p>"They'll be here once the studio has listed them."</p>
      } else {
        <a class="button primary" href="/stages">"List your stages"</a>
      }
    </Empty>
  } else {
    <div class="stack">
      <Timeline
        key={@weeks.shown.first}
        weeks={@weeks}
        may_hold={@is_producer}
        on.sketch={@sketch = value}
      />
      <Legend is_producer={@is_producer}/>
    </div>
  }
}

view WeekPicker(weeks: Weeks, edit from: Date?) {
  fn go_to(date: Date) {
    @from = date
    menus.close_popover()
  }

  <div class="row">
    <button
      class="icon"
      aria-label="Two weeks earlier"
      on.click={@from = weeks.shown.first.plus_days(-14)}
    >
      <Icon name={icons.chevron_left}/>
    </button>
    <button on.click={@from = none}>"Today"</button>
    <button
      class="icon"
      aria-label="Two weeks later"
      on.click={@from = weeks.shown.first.plus_days(14)}
    >
      <Icon name={icons.chevron_right}/>
    </button>
    <menus.Popover popup_label="Go to a date">
      view label() { "Go to…" }
      <form on.submit={go_to(form)}>
        <Field label="Date" name="date" type="date" value={weeks.shown.first} required/>
        <button class="primary">"Go"</button>
      </form>
    </menus.Popover>
  </div>
}
