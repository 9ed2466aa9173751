// What has happened to a producer's holds, newest first.
import icons { Icon }
import widgets/relative_time
import ../../share/happening { Happening }
import ../../share/wording
import ../../src/activity { Entry }
import ./layout { Empty }
import ./shell { Shell }

view ActivityScreen(before: Text? = none) at "/activity" in Shell {
  live shown = await Server.activity.list(before)
  live unread = await Server.activity.unread_count()

  <title>"Activity"</title>
  <header>
    <hgroup><h1>"Activity"</h1><p>"Everything that has happened to your holds."</p></hgroup>
    if @unread > 0 and before is none and @shown.entries.first() is some(newest) {
      <button on.click={await Server.activity.mark_read(newest.id)}>"Mark all as read"</button>
    }
  </header>
  if @shown.entries.is_empty() {
    <Empty title="Nothing yet">
      <p>"You'll hear here when you move up in line or are challenged."</p>
    </Empty>
  }
  <ul class="list">
    for entry in @shown.entries { <EntryRow entry={entry}/> }
  </ul>
  <div class="row">
    if before is not none { <a href="/activity">"Newest"</a> }
    if @shown.next is some(next) { <a href="/activity?before={next}" class="end">"Older"</a> }
  </div>
}

view EntryRow(entry: Entry) {
  <li>
    <Symbol what={entry.what}/>
    <div>
      <strong>{entry.what.headline}</strong>
      if not entry.what.detail.is_empty() { ". {entry.what.detail}" }
      for days in entry.stages {
        <small>
          <a href="/holds/{entry.production_id}/{days.stage_id}">"{entry.title} on {days.stage}"</a>
          " · {wording.date_list(days.dates)}"
        </small>
      }
    </div>
    if entry.is_unread { <span class="badge warning">"New"</span> }
    <relative_time.RelativeTime class="muted" at={entry.at} is_past={true}/>
  </li>
}

view Symbol(what: Happening) {
  match what {
    :held => <span class="mark rank-1"><Icon name={icons.pencil_line}/></span>
    :moved_up => <span class="mark rank-1"><Icon name={icons.arrow_up}/></span>
    :booked | :won => <span class="mark is-booked"><Icon name={icons.lock}/></span>
    :challenging => <span class="mark rank-2 is-challenging"><Icon name={icons.zap}/></span>
    :challenged => <span class="mark is-challenged"><Icon name={icons.alarm_clock}/></span>
    :let_off | :lost | :called_off => <span class="mark"><Icon name={icons.zap_off}/></span>
    :released | :missed | :bumped | :removed | :canceled => <span class="mark">
      <Icon name={icons.eraser}/>
    </span>
  }
}
