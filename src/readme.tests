// Follows the example in README.md, press by press.
import test_tabs { BrowserTab, css, open_tab }
import time
import server/scenarios { checkpoint, wait }
import ./account { mailed_code, set_password_by_form, sign_in_by_form }
import ./main { play }
import ./people { invite_by_form }

fn switch_to(tab: BrowserTab, name: Str) {
  tab.click("Sign out")
  sign_in_by_form(tab, name, "a-sample-password")
}

test "the README's example ends in a booking, even over a weekend or a new year"
    with scenarios, test_tabs {
  play(() => {
    wait(24h * each(0, 5, 298))
    tab = open_tab("/")
    sign_in_by_form(tab, "manager", "a-password")
    tab.click("Studio")
    tab.click("Add a stage")
    tab.type("Name", "Stage 1")
    tab.type("Floor area, in sq ft", "18000")
    tab.click("Add")
    tab.click("People")
    since = checkpoint()
    for name in ["ann", "bo"] { _ = invite_by_form(tab, name, :producer) }

    for (name, title, rank) in [("ann", "Night Train", "1st"), ("bo", "Red Harvest", "2nd")] {
      set_password_by_form(tab, mailed_code(name, since), "a-sample-password")
      tab.click("Sign in with it")
      sign_in_by_form(tab, name, "a-sample-password")
      tab.click("Place a hold")
      tab.type("Title", title)
      tab.click("Add production")
      tab.type("First day", "{time.date(Clock.now() + 24h * 7)}")
      tab.type("Last day", "{time.date(Clock.now() + 24h * 8)}")
      expect tab.texts(css("dialog .tile b")) == [rank, rank]
      tab.click("Hold 2 days")
    }

    for label in [
      "My holds",
      "Manage Red Harvest on Stage 1",
      "Challenge for 2 days",
      "Commit and challenge",
    ] {
      tab.click(label)
    }

    switch_to(tab, "ann")
    tab.click(css(`nav a[href="/challenges"]`))
    tab.click("Release for Night Train")
    tab.click("Give way")
    switch_to(tab, "bo")
    tab.click("My holds")
    expect tab.texts(css(".tile b")) == ["Booked", "Booked"]
  })
}
