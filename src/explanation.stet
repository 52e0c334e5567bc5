// Says in words where a dish's suggestion comes from, and how far to trust it.
import time { Date }
import ./book { Marks, max_portions }
import ./demand { Demand }
import ./history { History, min_days }
import ./plan { Line }
import ./wording

// Names the similar days, as in "dry Saturdays".
pub fn kind_of_days(similar: History, date: Date, marks: Marks) -> Text {
  kind: Text = match similar.likeness {
    :same_weekday => if marks.is_holiday { "holidays" } else { "{wording.weekday_name(date)}s" }
    :same_kind => if history.is_day_off(date, marks) {
      "weekends and holidays"
    } else {
      "working days"
    }
  }

  "{if marks.is_rainy { "rainy" } else { "dry" }} {kind}"
}

// The sales of the similar days, the latest first. A plus marks a sellout.
pub fn past_sales(similar: History) -> Text {
  similar.days
    .map(day => "{day.observation.sold}{if day.observation.is_sold_out { "+" } else { "" }}")
    .join(" ")
}

pub fn advice(line: Line) -> Text {
  count = line.history.days.size
  known = line.demand
    else return "History is too thin: {count} of the {min_days} similar days needed. Type your own quantity."

  var reasons = [about_mix(line), about_trial(line)].filter_map(sentence => sentence)
  if reasons.is_empty() { reasons.push(about_next_batch(line)) }
  if about_best_day(line, known) is some(sentence) { reasons.insert(0, sentence) }

  words = reasons.join(" ")
  if line.evidence != :often_sold_out { return words }
  "{line.history.sellouts()} of {count} days sold out.\n{words}"
}

// Returns none if history shows where demand ends.
fn about_best_day(line: Line, known: Demand) -> Text? {
  if line.evidence == :always_sold_out {
    return "Always sold out: demand reached at least {known.most_sold()}."
  }

  if not known.is_open_ended() { return none }
  "The best day sold out at {known.most_sold()}, so demand may go higher."
}

// Returns none if the dish has just the batches that pay, and there are some.
fn about_mix(line: Line) -> Text? {
  paying = line.ideal_batches * line.recipe.batch
  if has_losing_batches(line) {
    losing: Text = if paying == 0 { "Its batches" } else { "Batches past {paying}" }
    return "{losing} are for your limit, at a likely loss."
  }

  if paying == 0 { return "Not even one batch is likely to cover its cost." }
  if line.mix_batches >= line.ideal_batches { return none }
  "With more capacity, it would be {max(paying, line.needed_batches * line.recipe.batch)}."
}

// A trial that didn't fit isn't mentioned if the dish is already past the batches that pay, or if
// no capacity could hold it.
fn about_trial(line: Line) -> Text? {
  if line.is_trial() { return "Try {line.suggested()} to find out more." }
  if not line.needs_extra_batch() or has_losing_batches(line) or is_at_max(line) { return none }
  "There was no room to try more."
}

fn about_next_batch(line: Line) -> Text {
  if is_at_max(line) {
    return "Another batch would pass the limit of {max_portions}."
  }

  "A batch past {line.suggested()} isn't likely to earn more than it costs."
}

fn has_losing_batches(line: Line) -> Bool { line.reserved_batches > line.ideal_batches }

fn is_at_max(line: Line) -> Bool { line.suggested() + line.recipe.batch > max_portions }

// Returns none if the dish has no limit. This has to fit one row of the panel at 80 columns, or
// with a long menu it would cut off the advice.
pub fn about_limit(line: Line) -> Text? {
  limit = try line.limit
  needed = line.needed_batches * line.recipe.batch
  enough: Text = if line.demand is some(known) and known.is_within_limit(limit, needed) {
    "{needed.with_noun("portion", "portions")} would meet it"
  } else {
    "history can't tell what meets it"
  }

  var words = "Limit {limit}%: {enough}."
  if line.reserved_batches < line.needed_batches { words.add(" There was no room for {needed}.") }
  words
}
