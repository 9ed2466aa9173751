// A day outside the studio's current year shows its year.
import test_tabs { css }
import time { Date }
import server/scenarios
import ./holds { Choice }
import ./main { play }
import ./scenes { Cast, Producer, cast }

with scenarios, test_tabs

fn Producer.on_dates(self, dates: [Str]) -> Choice {
  Choice { ..@days(1, 1), dates: dates.map(it => Date.parse(it) else never) }
}

test "next year's holds and bookings say so, on My holds and on the hold's screen" {
  play(() => {
    Cast { ann, bo, .. } = cast()
    bo.hold(9, 9)
    new_year: [Str] = ["2027-12-30", "2027-12-31", "2028-01-01", "2028-01-02"]
    ann.client.send(Server.holds.place(ann.on_dates(["2027-03-09", "2028-03-09"] + new_year)))
    ann.client.send(Server.holds.book(ann.on_dates(["2028-03-09"])))
    tiles: List<Text> = [
      "Mar 9 2nd",
      "Dec 30 1st",
      "Dec 31 1st",
      "Jan 1 2028 1st",
      "Jan 2 2028 1st",
      "Mar 9 2028 Booked",
    ]

    tab = ann.client.open_tab("/holds")
    tab.resize(each(390, 1280), 844)
    expect tab.texts(css(".tile")) == tiles and not tab.overflows_horizontally(css("html, .tile"))
    tab.click("Manage Night Train on Stage 1")
    expect tab.texts(css(".tile")) == tiles
    tab.click("Clear")
    expect tab.texts(css(".tile")) == tiles and not tab.overflows_horizontally(css("html, .tile"))
  })
}
