// The first screen, which has four weeks of every stage.
import icons { Icon }
import time { Date }
import widgets/menus
import ../../share/wording
import ../../src/account
import ../../src/calendar { Weeks }
import ./layout { Empty, Field }
import ./shell { Shell }
import ./timeline { Legend, Timeline }

view CalendarScreen(edit from: Date? = none) at "/" in Shell {
  live me = await Server.account.me()
  live weeks = await Server.calendar.weeks(@from)
  live is_producer = @me.role is :producer

  <title>"Stage calendar"</title>
  <header>
    <hgroup><h1>"Stage calendar"</h1><p>{wording.date_list(@weeks.shown.dates())}</p></hgroup>
    <WeekPicker weeks={@weeks} from={edit @from}/>
  </header>
  if @weeks.rows.is_empty() {
    <Empty title="No stages yet">
      if @is_producer {
        <p>"They'll be here once the studio has listed them."</p>
      } else {
        <a class="button primary" href="/stages">"List your stages"</a>
      }
    </Empty>
  } else {
    <div class="stack">
      <Timeline key={@weeks.shown.first} weeks={@weeks}/>
      <Legend has_rivals={@is_producer}/>
    </div>
  }
}

view WeekPicker(weeks: Weeks, edit from: Date?) {
  fn go_to(date: Date) {
    @from = date
    menus.close_popover()
  }

  <div class="row">
    <button
      class="icon"
      aria-label="Two weeks earlier"
      on.click={@from = weeks.shown.first.plus_days(-14)}
    >
      <Icon name={icons.chevron_left}/>
    </button>
    <button on.click={@from = none}>"Today"</button>
    <button
      class="icon"
      aria-label="Two weeks later"
      on.click={@from = weeks.shown.first.plus_days(14)}
    >
      <Icon name={icons.chevron_right}/>
    </button>
    <menus.Popover popup_label="Go to a date">
      view label() { "Go to…" }
      <form on.submit={go_to(form)}>
        <Field label="Date" name="date" type="date" value={weeks.shown.first} required/>
        <button class="primary">"Go"</button>
      </form>
    </menus.Popover>
  </div>
}
