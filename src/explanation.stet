// Says in words where a dish's suggestion comes from, and how far to trust it.
import time { Date }
import ./book { Marks, max_portions }
import ./history { History, min_days }
import ./plan { Line }
import ./wording

// Names the similar days, as in "dry Saturdays".
pub fn kind_of_days(similar: History, date: Date, marks: Marks) -> Text {
  kind: Text = match similar.likeness {
    :same_weekday => if marks.is_holiday { "holidays" } else { "{wording.weekday_name(date)}s" }
    :same_kind => if history.is_day_off(date, marks) {
      "weekends and holidays"
    } else {
      "working days"
    }
  }

  "{if marks.is_rainy { "rainy" } else { "dry" }} {kind}"
}

// The sales of the similar days, the latest first. A plus marks a sellout.
pub fn past_sales(similar: History) -> Text {
  similar.days
    .map(day => "{day.observation.sold}{if day.observation.is_sold_out { "+" } else { "" }}")
    .join(" ")
}

const no_room = "There was no room to try more."

pub fn advice(line: Line) -> Text {
  count = line.history.days.size
  known = line.demand
    else return "History is too thin: {count} of the {min_days} similar days needed. Type your own quantity."

  var sentences = List<Text>()
  if line.evidence == :always_sold_out {
    sentences.push("Always sold out: demand reached at least {known.most_sold()}.")
  } else if known.is_open_ended() {
    sentences.push("The best day sold out at {known.most_sold()}, so demand may go higher.")
  }

  batch = line.recipe.batch
  trial = "Try {line.suggested()} to find out more."
  if line.reserved_batches > line.ideal_batches {
    paying = line.ideal_batches * batch
    losing: Text = if paying == 0 { "Its batches" } else { "Batches past {paying}" }
    sentences.push("{losing} are for your limit, at a likely loss.")
    if line.is_trial() { sentences.push(trial) }
  } else if line.ideal_batches == 0 {
    sentences.push("Not even one batch is likely to cover its cost.")
  } else if line.mix_batches < line.ideal_batches {
    with_room = max(line.ideal_batches, line.needed_batches) * batch
    sentences.push("With more capacity, it would be {with_room}.")
    if line.needs_extra_batch() { sentences.push(no_room) }
  } else if line.is_trial() {
    sentences.push(trial)
  } else if line.suggested() + batch > max_portions {
    sentences.push("Another batch would pass the limit of {max_portions}.")
  } else if line.needs_extra_batch() {
    sentences.push(no_room)
  } else {
    sentences.push("A batch past {line.suggested()} isn't likely to earn more than it costs.")
  }

  reasons = sentences.join(" ")
  if line.evidence != :often_sold_out { return reasons }
  "{line.history.sellouts()} of {count} days sold out.\n{reasons}"
}

// Returns none if the dish has no limit. This has to fit one row of the panel at 80 columns, or
// with a long menu it would cut off the advice.
pub fn about_limit(line: Line) -> Text? {
  limit = try line.limit
  needed = line.needed_batches * line.recipe.batch
  enough: Text = if line.demand is some(known) and known.is_within_limit(limit, needed) {
    "{needed.with_noun("portion", "portions")} would meet it"
  } else {
    "history can't tell what meets it"
  }

  var words = "Limit {limit}%: {enough}."
  if line.reserved_batches < line.needed_batches { words.add(" There was no room for {needed}.") }
  words
}
