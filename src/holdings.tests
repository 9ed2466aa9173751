import test_tabs { BrowserTab, css }
import server/scenarios { wait }
import ./challenge_cards
import ./challenges
import ./holds
import ./main { play }
import ./scenes { Cast, Producer, add_stage, cast, lined_up, shoot_of }

with scenarios

test "My holds has each stage's days from today on, soonest first" with test_tabs {
  play(() => {
    Cast { manager, ann, bo, .. } = cast()
    bo.hold(9, 12)
    ann.hold(8, 9)
    elsewhere = Producer { ..ann, stage_id: add_stage(manager, "Stage 2") }
    elsewhere.hold(1, 4)
    elsewhere.book(4, 4)
    wait(24h)

    tab = ann.client.open_tab("/holds")
    expect tab.texts(css(".holding h3")) == ["Stage 2", "Stage 1"]
    expect tab.texts(css(".holding p")) == ["2 held · 1 booked", "2 held · 0 booked"]
    expect tab.texts(css(".tile"))
      == ["Mar 2 1st", "Mar 3 1st", "Mar 4 Booked", "Mar 8 1st", "Mar 9 2nd"]
  })
}

test "a producer books the days on which they're first, and releases some others" with test_tabs {
  play(() => {
    Cast { ann, bo, cy, .. } = cast()
    ann.hold(10, 13)
    bo.hold(8, 13)
    cy.hold(8, 13)
    tab = bo.open_hold()
    expect tab.has_text(css("aside"), "Someone is ahead of you on 4 days.")
    tab.click("Only 1st")
    tab.click("Book 2 days")
    tab.click("Book")
    tab.click("Select all")
    tab.click("Mar 10 2nd")
    tab.click("Release 3 days")
    expect tab.is_visible("Release Mar 11–13, 2027?")
    tab.click("Release")

    expect tab.texts(css(".tile")) == ["Mar 8 Booked", "Mar 9 Booked", "Mar 10 2nd"]
    expect cy.ranks(8, 13) == "--3222"
  })
}

test "a screen that's out of date can't book days that have been released" with test_tabs {
  play(() => {
    Cast { ann, bo, .. } = cast()
    ann.hold(8, 9)
    bo.hold(8, 9)
    tab = ann.open_hold()
    tab.click("Book 2 days")
    ann.release(9, 9)
    wait(3s)
    tab.click("Book")
    expect tab.has_text(css("body"), "This production doesn't hold Mar 9, 2027 any more.")
    expect ann.ranks(8, 9) == "1-" and bo.ranks(8, 9) == "21"
  })
}

test "a rival can't open a production's days" {
  play(() => {
    Cast { ann, bo, .. } = cast()
    expect bo.client.send(Server.holdings.one(ann.production_id, ann.stage_id)) fails e
      and e.kind is :not_found
  })
}

test "each production lists only its own days" with test_tabs {
  play(() => {
    Cast { ann, .. } = cast()
    ann.hold(8, 8)
    ann.also_producing("Low Tide").hold(8, 9)
    expect ann.client.open_tab("/holds").texts(css("main h2, .tile"))
      == ["Night Train", "Mar 8 1st", "Low Tide", "Mar 8 2nd", "Mar 9 1st"]
  })
}

test "Shift selects a range of days" with test_tabs {
  play(() => {
    Cast { ann, .. } = cast()
    ann.hold(8, 19)
    tab = ann.open_hold()
    tab.click("Clear")
    expect tab.is_visible("No days selected")
    tab.click("Mar 16 1st")
    tab.key_down("shift")
    tab.click("Mar 10 1st")
    expect tab.texts(css("aside hgroup > *")) == ["7 days selected", "Mar 10–16, 2027"]
  })
}

test "days that come back from a challenge don't join the days that were selected" with test_tabs {
  play(() => {
    Cast { manager, cy, .. } = lined_up()
    id = cy.challenge(9, 11)
    tab = cy.open_hold()
    tab.click("Clear")
    tab.click("Mar 13 1st")
    manager.send(Server.challenges.call_off(id))
    wait(3s)
    expect tab.texts(css("aside button")) == ["Book 1 day", "Release 1 day"]
  })
}

// ## The selection, while the days change under it

type DayOfMarch = Int where 9 <= it <= 14
type Press = day(DayOfMarch) | clear | select_all
type Event = press(Press) | challenge | call_off | hold_another | book_one
type Events = List<Event> where it.size <= 8

fn tile_dates(tab: BrowserTab, condition: Str) -> List<Text> {
  tab.texts(css("button.tile{condition} small"))
}

fn selected(tab: BrowserTab) -> List<Text> { tile_dates(tab, "[aria-pressed=true]") }

// Returns the days that should then be selected, or none if there's no such button to press.
fn press(tab: BrowserTab, wanted: Press) -> List<Text>? {
  (before, enabled) = (selected(tab), tile_dates(tab, ":enabled"))
  if wanted is :day(number) {
    date: Text = "Mar {number}"
    if not enabled.has(date) { return none }
    tab.click(css("button.tile small", text: date))
    return enabled.filter(it => before.has(it) != (it == date))
  }

  if enabled.size < 2 { return none }
  tab.click(if wanted is :clear { "Clear" } else { "Select all" })
  if wanted is :clear { [] } else { enabled }
}

// These come from another tab, and some of them are refused.
fn change_days(everyone: Cast, event: Event) {
  Cast { manager, cy, .. } = everyone
  match event {
    :challenge => _ = cy.client.post_call(Server.challenges.make(shoot_of([cy.days(9, 11)])))
    :hold_another => _ = cy.client.post_call(Server.holds.place(cy.days(14, 14)))
    :book_one => _ = cy.client.post_call(Server.holds.book(cy.days(12, 12)))
    else => {
      for card in manager.send(Server.challenge_cards.open()) {
        manager.send(Server.challenges.call_off(card.id))
      }
    }
  }

  wait(3s)
}

test "a day is selected only if it was when the screen opened or was last pressed" (
  is_manager: Bool,
  events: Events,
) with test_tabs {
  set_time_limit(5m)
  play(() => {
    everyone = lined_up()
    viewer = if is_manager { everyone.manager } else { everyone.cy.client }
    tab = Producer { ..everyone.cy, client: viewer }.open_hold()
    var chosen = tile_dates(tab, ":enabled")
    for event in events + [Event.call_off, Event.hold_another] {
      if event is :press(wanted) {
        chosen = press(tab, wanted) else continue
      } else {
        change_days(everyone, event)
      }

      expect selected(tab) == tile_dates(tab, ":enabled").filter(it => chosen.has(it))
    }
  })
}
