// How dates, ranks and lengths of time are put into words, on the page, in refusals and in mail.
import time { Date }

// Days that follow one another, from `first` through `last`.
pub data Run { first: Date, last: Date }

pub fn Run.size(self) -> Int { time.days_between(@first, @last) + 1 }

pub fn Run.dates(self) -> List<Date> { @first.through(@last) }

pub fn Run.is_followed_by(self, date: Date) -> Bool { time.days_between(@last, date) == 1 }

// Splits dates, which have to be in order, wherever there's a gap.
pub fn runs(dates: [Date]) -> List<Run> {
  var found = List<Run>()
  for date in dates {
    if found.size > 0 and found[found.size - 1].is_followed_by(date) {
      found[found.size - 1].last = date
    } else {
      found.push(Run { first: date, last: date })
    }
  }

  found
}

pub fn month(date: Date) -> Text { time.month_names[date.month - 1].first_bytes(3) }

pub fn month_and_day(date: Date) -> Text { "{month(date)} {date.day}" }

pub fn full_date(date: Date) -> Text { "{month_and_day(date)}, {date.year}" }

// Gives a run without the year that it ends in.
fn run_text(run: Run) -> Text {
  Run { first, last } = run
  if first == last { return month_and_day(first) }
  if first.year != last.year { return "{full_date(first)} – {month_and_day(last)}" }
  if first.month != last.month { return "{month_and_day(first)} – {month_and_day(last)}" }
  "{month_and_day(first)}–{last.day}"
}

const most_runs_to_list = 4

// Gives dates, which have to be in order, as in "Mar 8–12, Mar 15, 2027".
pub fn date_list(dates: [Date]) -> Text {
  all_runs = runs(dates)
  if all_runs.size > most_runs_to_list {
    return "{dates.size} days between {full_date(dates[0])} and {full_date(dates[dates.size - 1])}"
  }

  var parts = List<Text>()
  for i, run in all_runs {
    parts.push(run_text(run))
    if all_runs.get(i + 1)?.first.year != run.last.year { parts.push("{run.last.year}") }
  }

  parts.join(", ")
}

pub fn and_list(items: [Text]) -> Text {
  if items.size < 2 { return items.join("") }
  "{items[..items.size - 1].join(", ")} and {items[items.size - 1]}"
}

pub fn day_count(count: Int) -> Text { count.with_noun("day", "days") }

pub fn ordinal(rank: Int) -> Text {
  match rank {
    1 => "1st"
    2 => "2nd"
    3 => "3rd"
    else => "{rank}th"
  }
}

pub fn time_left(minutes: Int) -> Text {
  if minutes < 1 { return "under a minute" }
  if minutes < 60 { return "{minutes} min" }
  "{minutes / 60} h {(minutes % 60).zero_pad(2)} min"
}
