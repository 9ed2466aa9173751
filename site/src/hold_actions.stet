// What can be done with the selected days. None of it can be undone, so each asks first.
import icons { Icon }
import widgets/dialog
import widgets/toasts
import ../../share/wording
import ../../src/holdings { HeldDay }
import ../../src/holds { Choice }

pub view ProducerActions(choice: Choice, picked: List<HeldDay>) {
  live days = wording.day_count(picked.size)
  live behind = picked.count(day => day.standing.rank > 1)

  if @behind == 0 {
    <p>"You're first in line, so you can book as soon as you're ready to commit."</p>
    <button class="primary" on.click={await book(choice)}><Icon name={icons.lock}/>"Book {@days}"</button>
  } else {
    <p>"Someone is ahead of you on {wording.day_count(@behind)}."</p>
  }
  <button on.click={await release(choice)}>"Release {@days}"</button>
}

fn book(choice: Choice) {
  dates = wording.date_list(choice.dates)
  detail = "This is a firm booking, which only the studio can cancel."
  if await dialog.confirm("Book {dates}?", detail: detail, accept: "Book") {
    await Server.holds.book(choice)
    toasts.show("Booked {dates}.", kind: :success)
  }
}

fn release(choice: Choice) {
  dates = wording.date_list(choice.dates)
  detail = "You'll lose your place in line, and anyone behind you will move up."
  if await dialog.confirm("Release {dates}?", detail: detail, accept: "Release", is_destructive: true) {
    await Server.holds.release(choice)
    toasts.show("Released {dates}.")
  }
}
