// The frame around every screen that needs an account.
import avatar { Avatar }
import icons { Icon }
import router
import widgets/dialog
import widgets/toasts
import widgets/tooltips
import ../../share/wording
import ../../src/account
import ../../src/activity
import ../../src/challenge_cards { Card }
import ../../src/roles { Role }
import ./challenge_card { is_on_hold, needs_answer, stages_at_stake }
import ./layout { Layout }

pub view Shell(children: view()) in Layout {
  live me = await Server.account.me()
  live open = await Server.challenge_cards.open()
  live unread = await Server.activity.unread_count()
  live to_answer = @open.filter(needs_answer)

  task live { await Server.follow_changes() }

  <div class="shell">
    <header class="dark">
      <a class="brand" href="/"><Icon name={icons.clapperboard}/>"Soundstage"</a>
      <Sections role={@me.role} to_answer={@to_answer.size} unread={@unread}/>
      <div class="row">
        <a class="account" href="/account" aria-label="Your account">
          <Avatar name={@me.name}/>
          <span class="wide-only">{@me.name}</span>
        </a>
        <button class="ghost small" on.click={Server.sign_out("/")}>"Sign out"</button>
      </div>
    </header>
    <main class="flow">
      if @to_answer.first() is some(card) and not is_on_screen(card) {
        <DeadlineAlert card={card}/>
      }
      children()
    </main>
  </div>
  <dialog.ConfirmDialog/>
  <toasts.ToastList/>
  <tooltips.Tooltips/>
}

view Sections(role: Role, to_answer: Int, unread: Int) {
  <nav>
    <SectionLink section=""><Icon name={icons.calendar_range}/>"Calendar"</SectionLink>
    if role is :producer {
      <SectionLink section="holds"><Icon name={icons.pencil_line}/>"My holds"</SectionLink>
    } else {
      <SectionLink section="ledger"><Icon name={icons.list}/>"All holds"</SectionLink>
    }
    <SectionLink section="challenges" count={to_answer}>
      <Icon name={icons.zap}/>"Challenges"
    </SectionLink>
    if role is :manager {
      <SectionLink section="stages"><Icon name={icons.warehouse}/>"Studio"</SectionLink>
      <SectionLink section="people"><Icon name={icons.users}/>"People"</SectionLink>
    } else {
      <SectionLink section="activity" count={unread}>
        <Icon name={icons.bell}/>"Activity"
      </SectionLink>
    }
  </nav>
}

view SectionLink(section: Text, count: Int = 0, children: view()) {
  <a
    href={if section.is_empty() { "/" } else { "/{section}" }}
    aria-current={if current_section() == section { "page" }}
  >
    children()
    if count > 0 { <span class="count">"{count}"</span> }
  </a>
}

fn current_section() -> Text { router.segments().first() else "" }

fn is_on_screen(card: Card) -> Bool {
  match router.segments() {
    ["challenges"] => true
    ["holds", production_id, stage_id] => is_on_hold(card, production_id, stage_id)
    else => false
  }
}

// A missed deadline loses days, so the nearest one follows a producer from screen to screen.
view DeadlineAlert(card: Card) {
  <div class="alert danger deadline">
    <Icon name={icons.alarm_clock}/>
    <p>
      "You have "
      <b>{wording.time_left(card.minutes_left else 0)}</b>
      " to answer a challenge on {wording.and_list(stages_at_stake(card).map(it => it.stage))}."
    </p>
    <a class="button small" href="/challenges">"Answer"</a>
  </div>
}
