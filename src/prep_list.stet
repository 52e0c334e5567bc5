// The list that she takes to the kitchen.
import time { Date }
import unicode
import ./book { BatchSize, Limit, Marks, Name, Portions, Refusal }
import ./plan { Plan }
import ./sellout
import ./wording

pub data Item { name: Name, batches: Size, batch: BatchSize, unmet_limit: Limit? }

pub type PrepList {
  pub readonly date: Date,
  pub readonly marks: Marks,
  pub readonly capacity: Portions,
  pub readonly items: List<Item>,
}
  // **A prep list is whole batches within the capacity.**
  claim @items.sum(item => item.batches * item.batch) <= @capacity

pub fn from_plan(day: Plan, marks: Marks) -> PrepList {
  claim succeeds
    == (not marks.is_closed
      and day.lines.all(line => line.evidence != :too_thin or line.wanted is not none)
      and day.lines.sum(line => line.batches() * line.recipe.batch) <= day.capacity)

  // Each dish gets the suggestion, or else the fewest batches that cover what she typed.
  claim if succeeds {
    result.date == day.date
      and result.marks == marks
      and result.capacity == day.capacity
      and result.items.size == day.lines.size
      and every at, line in day.lines {
        result.items[at].name == line.recipe.name
          and result.items[at].batch == line.recipe.batch
          and if line.wanted is some(portions) {
            0 <= result.items[at].batches * line.recipe.batch - portions < line.recipe.batch
          } else {
            result.items[at].batches == line.suggested_batches()
          }
      }
  }

  // **Every limit is met by the portions on the list, or flagged there.**
  claim if succeeds {
    every at, item in result.items {
      sellout.is_met_or_flagged(day.lines[at], item.batches * item.batch, item.unmet_limit)
    }
  }

  if marks.is_closed { fail Refusal.day_closed }

  // Otherwise the list would tell her to make none of a dish that the sheet knows nothing about.
  if day.lines.any(line => line.evidence == :too_thin and line.wanted is none) {
    fail Refusal.undecided_dish
  }

  if day.portions() > day.capacity { fail Refusal.over_capacity }
  items = day.lines.map(line => Item {
    name: line.recipe.name,
    batches: line.batches(),
    batch: line.recipe.batch,
    unmet_limit: sellout.unmet_limit(line),
  })

  PrepList { date: day.date, marks, capacity: day.capacity, items }
}

// Each dish's portions, in menu order.
pub fn PrepList.portions(self) -> List<Portions> {
  @items.map(item => Portions(item.batches * item.batch))
}

pub fn PrepList.to_text(self) -> Text {
  var rows = List<List<Text>>(), total = 0
  for item in @items {
    portions = item.batches * item.batch
    rows.push([
      "[ ] {item.name}",
      "{item.batches.with_noun("batch", "batches")} of {item.batch}",
      portions.with_noun("portion", "portions"),
    ])
    total += portions
  }

  conditions = wording.weather_and_holiday(@marks)
  var text = "Prep list for {wording.long_date(@date)}"
  if not conditions.is_empty() { text.add(" ({conditions})") }
  text.add("\n\n{unicode.format_table(rows, [:left, :right, :right])}")
  text.add("\nTotal: {total.with_commas()} of the stall's {@capacity.with_commas()} portions\n")

  warnings = @items.filter_map(
    item => "{item.name}: may sell out more often than your limit of {try item.unmet_limit}%\n"
  )
  if not warnings.is_empty() { text.add("\n{warnings.join("")}") }
  text
}
