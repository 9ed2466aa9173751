// A day outside the studio's current year shows its year.
import calls { Edit }
import test_tabs { BrowserTab, css }
import time { Date }
import server/scenarios { move_clock }
import ./holds { Choice }
import ./calendar
import ./main { play }
import ./scenes { Cast, Producer, cast }
import ./studio { HouseRules }

with scenarios, test_tabs

fn Producer.on_dates(self, dates: [Str]) -> Choice {
  Choice { ..@days(1, 1), dates: dates.map(it => Date.parse(it) else never) }
}

test "next year's holds and bookings say so, on My holds and on the hold's screen" {
  play(() => {
    Cast { ann, bo, .. } = cast()
    bo.hold(9, 9)
    new_year: [Str] = ["2027-12-30", "2027-12-31", "2028-01-01", "2028-01-02"]
    ann.client.send(Server.holds.place(ann.on_dates(["2027-03-09", "2028-03-09"] + new_year)))
    ann.client.send(Server.holds.book(ann.on_dates(["2028-03-09"])))
    tiles: List<Text> = [
      "Mar 9 2nd",
      "Dec 30 1st",
      "Dec 31 1st",
      "Jan 1 2028 1st",
      "Jan 2 2028 1st",
      "Mar 9 2028 Booked",
    ]

    tab = ann.client.open_tab("/holds")
    tab.resize(each(390, 1280), 844)
    expect tab.texts(css(".tile")) == tiles and not tab.overflows_horizontally(css("html, .tile"))
    tab.click("Manage Night Train on Stage 1")
    expect tab.texts(css(".tile")) == tiles
    tab.click("Clear")
    expect tab.texts(css(".tile")) == tiles and not tab.overflows_horizontally(css("html, .tile"))
  })
}

// Reads each day that's drawn as a person would, who takes one with no year to be in this year.
fn dates_read(tab: BrowserTab, selector: Str, this_year: Int) -> List<Date> {
  tab.texts(css(selector)).map(text => {
    words = text.words().list()
    month = (time.month_names.find_where(it => it.starts_with(words[0])) else never) + 1
    year = words.get(2)?.to_int() else this_year
    Date.of(year, month, words[1].to_int() else never) else never
  })
}

type DaysAhead = Int where 0 <= it <= 1_090
type SomeDays = List<DaysAhead> where it.size <= 3

// At this moment it's already 2028 in Tokyo, and still 2027 for the reader, who is in UTC.
const new_years_eve = 24h * 305 + 11h

test "every day that's drawn reads as the day that it is, by the studio's year" (
  is_tokyo: Bool,
  is_new_years_eve: Bool,
  first: DaysAhead,
  others: SomeDays,
) {
  set_time_limit(5m)
  play(() => {
    if is_new_years_eve { move_clock(new_years_eve) }
    Cast { manager, ann, .. } = cast()
    rules = HouseRules { zone_name: if is_tokyo { "Asia/Tokyo" } else { "UTC" }, answer_hours: 48 }
    _ = manager.send(Server.studio.update(Edit.of(manager.send(Server.studio.settings()), rules)))
    today = manager.send(Server.calendar.weeks(none)).today
    year = if is_tokyo and is_new_years_eve { 2028 } else { 2027 }

    dates =
      Set.of([first, 1, 366] + others).keys().sorted().map(it => today.plus_days(it) else never)
    ann.client.send(Server.holds.place(Choice { ..ann.days(1, 1), dates }))
    ann.client.send(Server.holds.book(Choice { ..ann.days(1, 1), dates: [dates[1]] }))
    tab = ann.client.open_tab("/holds")
    expect dates_read(tab, ".tile", year) == dates

    tab.click("Manage Night Train on Stage 1")
    mondays = Set.of(dates.map(it => it.monday())).keys()
    expect dates_read(tab, ".tile, .gap", year)
      == mondays.flat_map(it => it.through(it.plus_days(6) else never))

    tab.visit("/")
    tab.click("Place a hold")
    (start, end) = (today.plus_days(first) else never, today.plus_days(first + 6) else never)
    tab.type("First day", "{start}")
    tab.type("Last day", "{end}")
    expect dates_read(tab, ".tile", year) == start.through(end)
  })
}
