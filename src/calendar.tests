import test_tabs { BrowserTab, css, role }
import server/scenarios
import ./main { play }
import ./scenes { Cast, add_stage, cast, producing }
import ./stages { StageDetails }

// Gives a bar's first lane and column, and how many of each it covers.
fn position(tab: BrowserTab, label: Str) -> Text {
  tab.attribute(css(".bar:has([aria-label=\"{label}\"])"), "style") else ""
}

test "a producer sees their rank on each day, and only that rivals are there"
    with scenarios, test_tabs {
  play(() => {
    Cast { ann, bo, cy, .. } = cast()
    ann.hold(8, 10)
    bo.hold(9, 12)
    cy.hold(15, 16)
    cy.book(15, 16)

    tab = bo.client.open_tab("/")
    expect tab.texts(css(".bar")) == ["Held", "2nd Red Harvest", "1st Red Harvest", "Booked"]
    expect position(tab, "Red Harvest: 2nd hold, Mar 9–10, 2027")
      == "grid-area: 2 / 9 / span 1 / span 2;"
    expect position(tab, "Another production: Firm booking, Mar 15–16, 2027")
      == "grid-area: 1 / 15 / span 3 / span 2;"
    for secret in ["Night Train", "Moonfall", ann.production_id[..]] {
      expect not tab.received_text().contains(secret)
    }

    ann.release(8, 10)
    expect scenarios.becomes_true(5s, () => tab.texts(css(".bar")) == ["1st Red Harvest", "Booked"])
  })
}

test "the manager sees every hold and booking by name, each on its own stage"
    with scenarios, test_tabs {
  play(() => {
    Cast { manager, ann, bo, cy } = cast(stages: 2)
    ann.hold(8, 9)
    ann.hold(11, 11)
    bo.hold(8, 9)
    elsewhere = cy.on(2).also_producing("Low Tide")
    elsewhere.hold(8, 9)
    elsewhere.book(8, 9)

    tab = manager.open_tab("/")
    expect tab.texts(css(`[aria-label="Stage 1"] .bar`))
      == ["Night Train", "Red Harvest", "Night Train"]
    expect tab.is_visible("Night Train: 1st hold, Mar 8–9, 2027")
    expect tab.is_visible("Red Harvest: 2nd hold, Mar 8–9, 2027")
    expect tab.is_visible("Night Train: 1st hold, Mar 11, 2027")
    expect tab.texts(css(`[aria-label="Stage 2"] .bar`)) == ["Low Tide"]
  })
}

test "the manager can read the whole title on a bar of one or two days" with scenarios, test_tabs {
  play(() => {
    Cast { manager, ann, bo, cy } = cast()
    ann.hold(8, 9)
    bo.hold(9, 9)
    _ = bo.challenge(9, 9)
    cy.hold(11, 12)
    cy.book(11, 11)
    long = "The Extraordinarily Long Goodbye, Part Two"
    cy.also_producing(long).hold(15, 16)

    tab = manager.open_tab("/")
    tab.resize(each(1280, 360), 800)
    titles = css(".bar > a > span")
    expect tab.texts(titles)
      == ["Night Train", "Night Train", "Red Harvest", "Moonfall", "Moonfall", long]
    expect not tab.overflows_horizontally(css(".bar, .bar > a, .bar > a > span"))

    // The days have widened, and each bar is still under its own date.
    (bar, date) =
      (tab.bounding_box(css(".bar:has(.is-booked)")), tab.bounding_boxes(css(".date"))[10])
    expect (bar.x - date.x).abs() < 1.0 and (bar.width - date.width).abs() < 1.0
  })
}

test "a hold that runs off the edge goes on in later weeks" with scenarios, test_tabs {
  play(() => {
    Cast { ann, .. } = cast()
    ann.hold(27, 31)
    tab = ann.client.open_tab("/")
    expect tab.is_visible("Night Train: 1st hold, Mar 27–28, 2027")
    tab.click("Two weeks later")
    expect tab.is_visible("Mar 15 – Apr 11, 2027")
    expect position(tab, "Night Train: 1st hold, Mar 27–31, 2027")
      == "grid-area: 1 / 13 / span 1 / span 5;"
    tab.click("Go to…")
    tab.type("Date", "2027-06-10")
    tab.click("Go")
    expect tab.is_visible("Jun 7 – Jul 4, 2027") and tab.count(css(".bar")) == 0
    tab.visit("/?from=9999-12-31")
    expect tab.is_visible("The calendar doesn't go that far.")
  })
}

test "today is marked, and a closed stage shows only in weeks where it's held"
    with scenarios, test_tabs {
  play(() => {
    Cast { manager, ann, .. } = cast()
    ann.hold(8, 9)
    manager.send(Server.stages.set_closed(ann.stage_id, true))
    manager.send(Server.stages.set_closed(add_stage(manager, "Stage 2"), true))
    scenarios.wait(48h)
    tab = ann.client.open_tab("/")
    expect tab.texts(css(".today b")) == ["3"] and tab.count(css(".slot.past")) == 2
    expect tab.texts(css(".stage-name strong")) == ["Stage 1"]
      and not tab.is_visible("Place a hold")
  })
}

test "a stage's features can be read in full from the keyboard" with scenarios, test_tabs {
  play(() => {
    Cast { manager, ann, .. } = cast()
    tank = StageDetails {
      name: "Tank",
      area: 900,
      features: "40 ft grid, water tank, elephant doors",
    }

    _ = manager.send(Server.stages.add(tank))
    tab = ann.client.open_tab("/")
    tab.press_in("Stages by day", "tab")
    scenarios.wait(1s)
    expect tab.texts(role(:tooltip)) == ["40 ft grid, water tank, elephant doors"]
  })
}

test "a phone shows a producer all of a stage's features" with scenarios, test_tabs {
  play(() => {
    Cast { manager, ann, .. } = cast()
    features = "40 ft grid, water tank, elephant doors"
    _ = manager.send(Server.stages.add(StageDetails { name: "Tank", area: 900, features }))
    tab = ann.client.open_tab("/")
    tab.resize(360, 740)
    expect tab.is_visible(features) and not tab.overflows_horizontally(css(".features"))
  })
}

test "a producer can read all of Held on a one-day bar" with scenarios, test_tabs {
  play(() => {
    Cast { ann, bo, .. } = cast()
    ann.hold(2, 2)
    tab = bo.client.open_tab("/")
    tab.resize(each(320, 390, 768, 1280), 740)
    expect tab.texts(css(".bar")) == ["Held"]
    expect not tab.overflows_horizontally(css(".bar > .rival, .bar > .rival > span"))
  })
}
