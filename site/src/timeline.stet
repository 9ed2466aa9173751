// The calendar's grid. Each day is a column, and each stage has a lane for each rank.
import locale
import time { Date }
import ../../share/limits { max_rank }
import ../../share/wording { Run }
import ../../src/calendar { Bar, StageRow, Weeks }
import ../../src/stages { ListedStage }
import ./marks { FootingIcon }
import ./place_dialog { Sketch }

pub view Timeline(weeks: Weeks, may_hold: Bool, on.sketch: Sketch) {
  live dates = weeks.shown.dates()

  <div
    class="timeline"
    class.names-only={not may_hold}
    role="region"
    aria-label="Stages by day"
    tabindex="0"
  >
    <div class="sheet">
      <DateHeadings dates={@dates} today={weeks.today}/>
      for row in weeks.rows key row.stage.id {
        <div class="band" role="group" aria-label={row.stage.details.name}>
          <StageName stage={row.stage}/>
          <Lanes
            row={row}
            dates={@dates}
            today={weeks.today}
            may_hold={may_hold and not row.stage.is_closed}
            on.pick={on.sketch(Sketch { stage_id: row.stage.id, run: value })}
          />
        </div>
      }
    </div>
  </div>
}

view DateHeadings(dates: List<Date>, today: Date) {
  <div class="band" aria-hidden="true">
    <div class="stage-name"></div>
    <div class="dates">
      for date in dates if date.weekday() == 1 {
        <span class="week">{wording.month_and_day(date)}</span>
      }
      for date in dates {
        <span class="date" class.weekend={date.weekday() > 5} class.today={date == today}>
          <small>{locale.date(date, :short_weekday)}</small>
          <b>"{date.day}"</b>
        </span>
      }
    </div>
  </div>
}

view StageName(stage: ListedStage) {
  <div class="stage-name">
    <div>
      <strong>{stage.details.name}</strong>
      <small>"{stage.details.area.with_commas()} sq ft"</small>
      if stage.is_closed {
        <small class="warning">"Closed to new holds"</small>
      } else if not stage.details.features.is_blank() {
        // This may be cut off, and the focus brings up the tooltip as the pointer does.
        <small class="features" tabindex="0" data-tip={stage.details.features}>
          {stage.details.features}
        </small>
      }
    </div>
    <div class="ranks" aria-hidden="true">
      for rank in 1..=max_rank { <span>{wording.ordinal(rank)}</span> }
    </div>
  </div>
}

// Dragging is only a shortcut. The button "Place a hold" does the same from the keyboard.
view Lanes(row: StageRow, dates: List<Date>, today: Date, may_hold: Bool, on.pick: Run) {
  var pressed: Date? = none
  var pointed = today
  var released: Run? = none

  live dragged = @pressed.map(start => {
    if start < @pointed {
      Run { first: start, last: @pointed }
    } else {
      Run { first: @pointed, last: start }
    }
  })

  // The form opens at the click that follows. A finger's click goes to whatever is under it by
  // then, so a form that opened any sooner would be pressed.
  fn finish_drag() {
    @released = @dragged
    @pressed = none
  }

  <div
    class="lanes"
    role="presentation"
    class.dragging={@pressed is not none}
    on.pointerup={finish_drag()}
    on.click={if @released.take() is some(run) { on.pick(run) }}
    on.pointerleave={@pressed = none}
  >
    for i, date in dates key date {
      is_open = may_hold and date >= today
      <div
        class="slot"
        class.weekend={date.weekday() > 5}
        class.past={date < today}
        class.open={is_open}
        class.dragged={@dragged is some(run) and run.first <= date <= run.last}
        style.grid-column="{i + 1}"
        on.pointerdown={if is_open and event.button == 0 { (@pressed, @pointed) = (date, date) }}
        on.pointerenter={if is_open { @pointed = date }}
      ></div>
    }
    for bar in row.bars key (bar.run.first, bar.standing.rank) {
      <HoldBar bar={bar} stage_id={row.stage.id} first_shown={dates[0]}/>
    }
  </div>
}

view HoldBar(bar: Bar, stage_id: Text, first_shown: Date) {
  live title = bar.production?.title else "Another production"
  live summary = "{@title}: {bar.standing.description()}, {wording.date_list(bar.run.dates())}"
  live is_booked = bar.standing.footing is :booked

  <div
    class="bar"
    class.one-day={bar.run.size() == 1}
    class.short={bar.run.size() <= 2}
    style.grid-column="{time.days_between(first_shown, bar.run.first) + 1} / span {bar.run.size()}"
    style.grid-row="{bar.standing.rank} / span {if @is_booked { max_rank } else { 1 }}"
  >
    if bar.production is some(production) {
      <a
        class="mark rank-{bar.standing.rank} is-{bar.standing.footing.name}"
        href="/holds/{production.id}/{stage_id}"
        aria-label={@summary}
        data-tip={@summary}
      >
        <FootingIcon footing={bar.standing.footing}/>
        <span>
          if not @is_booked { <b>"{bar.standing.label()} "</b> } {@title}
        </span>
      </a>
    } else {
      <span class="mark rival is-{bar.standing.footing.name}" role="img" aria-label={@summary}>
        <FootingIcon footing={bar.standing.footing}/>
        <span>
          if @is_booked { "Booked" } else { "Held" }
        </span>
      </span>
    }
  </div>
}

pub view Legend(is_producer: Bool) {
  <ul class="legend" aria-label="Key">
    for rank in 1..=max_rank {
      <li><span class="mark rank-{rank}"></span>"{wording.ordinal(rank)} hold"</li>
    }
    <li><span class="mark is-booked"><FootingIcon footing={:booked}/></span>"Firm booking"</li>
    <li>
      <span class="mark is-challenged"><FootingIcon footing={:challenged}/></span>"Has to answer"
    </li>
    <li>
      <span class="mark rank-2 is-challenging"><FootingIcon footing={:challenging}/></span>
      "Challenging"
    </li>
    if is_producer {
      <li><span class="mark rival"></span>"Another production"</li> <li class="end wide-only">
        "Drag across days to pencil them in."
      </li>
    }
  </ul>
}
