import test_tabs { BrowserTab, css }
import server/scenarios
import ./main { play }
import ./scenes { Cast, lined_up }
import ./stages { StageDetails }

with scenarios

// Follows each link in the top bar, from the last to the first.
fn titles_from_bar(tab: BrowserTab) -> List<Text> {
  var titles = List<Text>()
  for position in reverse 1..=tab.count(css("header nav a")) {
    tab.click(css("header nav a:nth-child({position})"))
    titles.push(tab.title())
  }

  titles
}

test "each link in the top bar opens its screen" with test_tabs {
  play(() => {
    Cast { manager, ann, .. } = lined_up()
    expect titles_from_bar(ann.client.open_tab("/"))
      == ["Activity", "Challenges", "My holds", "Stage calendar"]
    expect titles_from_bar(manager.open_tab("/"))
      == ["People", "Studio", "Challenges", "Holds and bookings", "Stage calendar"]
  })
}

test "the keyboard can reach every tooltip on those screens" with test_tabs {
  play(() => {
    Cast { manager, ann, cy, .. } = lined_up()
    _ = manager.send(Server.stages.add(StageDetails { name: "Tank", area: 900, features: "Water" }))
    _ = cy.challenge(9, 12)
    tab = each(manager, ann.client).open_tab("/")
    for position in 1..=tab.count(css("header nav a")) {
      tab.click(css("header nav a:nth-child({position})"))
      expect tab.texts(css(`[data-tip]:not(a[href], button, [tabindex="0"])`)) == []
    }
  })
}

test "pressing things at random during a challenge breaks nothing" with test_tabs {
  set_time_limit(5m)
  play(() => {
    Cast { manager, ann, bo, cy } = lined_up()
    _ = cy.challenge(9, 12)
    client = each(manager, ann.client, bo.client, cy.client)
    client.open_tab("/challenges").run_random_steps(80)
  })
}
