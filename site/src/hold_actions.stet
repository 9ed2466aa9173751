// What can be done with the selected days. None of it can be undone, so each asks first.
import icons { Icon }
import widgets/dialog
import widgets/toasts
import ../../share/named_days
import ../../share/wording
import ../../src/holdings { HeldDay }
import ../../src/holds { Choice, Dates, StageChoice }
import ./challenging { ask_and_challenge }

// `children` are any other ways to commit.
pub view ProducerActions(
  choice: Choice,
  picked: List<HeldDay>,
  answer_hours: Int,
  children: view(),
) {
  live days = wording.day_count(picked.size)
  live behind = picked.count(day => day.standing.rank > 1)
  live is_contested = picked.any(day => day.standing.footing is not :penciled)
  live hours = answer_hours.with_noun("hour", "hours")

  if @behind == 0 {
    <p>"You're first in line, so you can book as soon as you're ready to commit."</p>
    <button class="primary" on.click={await book(choice)}>
      <Icon name={icons.lock}/>"Book {@days}"
    </button>
  } else {
    <p>"Someone is ahead of you on {wording.day_count(@behind)}."</p>
    <p class="muted">
      if @is_contested {
        "Some of these days are already under a challenge, which has to end first."
      } else {
        "Ready to commit? Challenge them, and they'll have {@hours} to confirm or release."
      }
    </p>
    <button
      class="primary"
      disabled={@is_contested}
      on.click={await challenge_on_this_stage(choice)}
    >
      <Icon name={icons.zap}/>"Challenge for {@days}"
    </button>
  }
  children()
  <button on.click={await release(choice)}>"Release {@days}"</button>
}

fn book(choice: Choice) {
  dates = wording.date_list(choice.dates)
  detail = "This is a firm booking, which only the studio can cancel."
  if await dialog.confirm("Book {dates}?", detail: detail, accept: "Book") {
    await Server.holds.book(choice)
    toasts.show("Booked {dates}.", kind: :success)
  }
}

fn challenge_on_this_stage(choice: Choice) {
  question: Text = "Challenge for {wording.date_list(choice.dates)}?"
  detail = "You can't take this back. If everyone ahead releases or misses the deadline, you're firmly booked for all of these days. If anyone confirms, you're booked for none."
  stage = StageChoice { stage_id: choice.stage_id, dates: choice.dates }
  _ = await ask_and_challenge(choice.production_id, [stage], question, detail)
}

fn release(choice: Choice) {
  dates = wording.date_list(choice.dates)
  detail = "You'll lose your place in line, and anyone behind you will move up."
  if await dialog.confirm(
    "Release {dates}?",
    detail: detail,
    accept: "Release",
    is_destructive: true,
  ) {
    await Server.holds.release(choice)
    toasts.show("Released {dates}.")
  }
}

pub view ManagerActions(choice: Choice, picked: List<HeldDay>) {
  live held = picked.filter(day => day.standing.footing is not :booked).map(day => day.date)
  live booked = picked.filter(day => day.standing.footing is :booked).map(day => day.date)

  <p>"If this production has fallen through, you can give its days back to the calendar."</p>
  if Dates.of(@held) is some(dates) {
    <button on.click={await remove(Choice { ..choice, dates })}>
      "Remove the hold on {wording.day_count(dates.size)}"
    </button>
  }
  if Dates.of(@booked) is some(dates) {
    <button on.click={await cancel_booking(Choice { ..choice, dates })}>
      "Cancel the booking of {wording.day_count(dates.size)}"
    </button>
  }
}

fn remove(choice: Choice) {
  question: Text = "Remove the hold on {wording.date_list(choice.dates)}?"
  detail = "The production will lose its place in line."
  if await dialog.confirm(question, detail: detail, accept: "Remove", is_destructive: true) {
    await Server.holds.remove(choice)
    toasts.show("The hold is removed.")
  }
}

pub fn remove_all(production_id: Text, title: Text) {
  held = await Server.holds.removable(production_id)
  is_sure = await dialog.confirm(
    "Remove all holds for {title}?",
    detail: "{named_days.lines(held).join("\n")}\n\nFirm bookings stay. Anyone behind will move up.",
    accept: "Remove",
    is_destructive: true,
  )
  if is_sure {
    removed = await Server.holds.remove_all(production_id)
    toasts.show("Removed {wording.day_count(removed)}.")
  }
}

fn cancel_booking(choice: Choice) {
  is_sure = await dialog.confirm(
    "Cancel the booking of {wording.date_list(choice.dates)}?",
    detail: "Those days will be open to new holds.",
    accept: "Cancel the booking",
    decline: "Keep it",
    is_destructive: true,
  )
  if is_sure {
    await Server.holds.cancel_booking(choice)
    toasts.show("The booking is canceled.")
  }
}
