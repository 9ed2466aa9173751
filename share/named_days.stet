// Some days on one stage, as a card, a notice or a mail shows them.
import time { Date }
import ./wording

pub data NamedDays { key stage_id: Text, stage: Text, dates: List<Date> }

// Gives a line for each stage, as in "Stage 1: Mar 8–12, 2027".
pub fn lines(stages: [NamedDays]) -> List<Text> {
  stages.map(it => "{it.stage}: {wording.date_list(it.dates)}")
}

// Gives part of a sentence, as in "Mar 8, 2027 on Stage 1 and Mar 9, 2027 on Stage 2".
pub fn phrase(stages: [NamedDays], names_stages: Bool) -> Text {
  wording.and_list(stages.map(it => {
    dates = wording.date_list(it.dates)
    if names_stages { "{dates} on {it.stage}" } else { dates }
  }))
}
