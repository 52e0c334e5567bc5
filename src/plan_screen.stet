// The Plan screen, where she tries out tomorrow's quantities.
import extra/term_ui as ui
import extra/tui { Run }
import ./app { App }
import ./demand_chart
import ./explanation
import ./forecast
import ./plan { Line, Plan }
import ./sellout
import ./typing_keys
import ./widgets {
  alarm, bind, caution, date_bar, table_with_details, muted, input_cell, number_cell, plain, strong,
}

// A range, or what she types, can be too wide for any fixed column, so the dish's name gives way to
// it.
const columns = [
  ui.TableColumn { title: "Dish" },
  ui.TableColumn { title: "History     ", width: :fit },
  ui.TableColumn { title: "Suggest", width: :fixed(8), align: :right },
  ui.TableColumn { title: "Prepare ", width: :fit, align: :right },
  ui.TableColumn { title: "Sellout", width: :fixed(7), align: :right },
  ui.TableColumn { title: "Waste", width: :fit, align: :right },
  ui.TableColumn { title: "Takings", width: :fit, align: :right },
]

pub const help = [
  "0-9 type  + - a batch  Del use the suggestion  ↑↓ dish  s save the list",
  "r rain  h holiday  c closed  [ ] day  t tomorrow  u undo",
]

pub fn show(edit app: App) {
  date_bar(edit app)
  typing_keys.listen(edit app)
  for char in "+=".chars { bind(edit app, :char(char), :add_batches(1)) }
  bind(edit app, :char('s'), :save_list)
  bind(edit app, :char('-'), :add_batches(-1))

  if app.book.marks_on(app.plan_day).is_closed {
    ui.text("The stall is closed on this day, so there's nothing to prepare.")
    ui.spacer()
  } else {
    table_with_details(edit app, columns, cell, shown => {
      totals(shown.plan.value)
      reasons(shown)
    })
  }
}

fn cell(app: App, row: Size, column: Size) {
  line = app.plan.lines[row]
  match column {
    0 => ui.label(line.recipe.name)
    1 => match line.evidence {
      :too_thin => ui.label("too thin", caution)
      :always_sold_out => ui.label("all sold out", caution)
      :often_sold_out => ui.label("often sold out", caution)
      :enough => ui.label("{line.history.days.size} days")
    }
    2 => number_cell(suggestion(line))
    3 => input_cell(
      app,
      "{line.portions()}",
      row == app.row,
      if line.wanted is none { plain } else { strong },
    )
    4 => sellout_cell(line)
    5 => number_cell(forecast.of_line(line)?.waste.portions() else "?")
    else => number_cell(forecast.of_line(line)?.takings.dollars() else "?")
  }
}

fn suggestion(line: Line) -> Text {
  if line.evidence == :too_thin { return "-" }
  if line.is_trial() { "try {line.suggested()}" } else { "{line.suggested()}" }
}

fn sellout_cell(line: Line) {
  figure = sellout.of_line(line).figure()
  if sellout.unmet_limit(line) is none {
    number_cell(figure)
  } else {
    number_cell("{figure}!", alarm)
  }
}

fn totals(day: Plan) {
  excess = day.portions() - day.capacity
  unknown = day.lines.count(line => forecast.of_line(line) is none)
  var runs: List<Run> = [Run { text: "{day.portions()} of {day.capacity} portions", style: strong }]
  if excess > 0 {
    runs.push(Run { text: "  {excess} over capacity", style: alarm })
  }

  if day.limits_cost is some(cost) { runs.push(Run { text: "  Limits cost ${cost}" }) }
  if unknown > 0 {
    runs.push(Run {
      text: "  No forecast for {unknown.with_noun("dish", "dishes")}",
      style: caution,
    })
  }

  ui.styled_text(runs)

  total = forecast.of_plan(day) else return ui.text("Likely waste ?   Takings ?   Profit ?", strong)
  ui.text(
    "Likely waste {total.waste.portions()} ({total.waste_cost.dollars()})   "
      + "Takings {total.takings.dollars()}   Profit {total.profit.dollars()}",
    strong,
  )
}

fn reasons(app: App) {
  line = app.plan.lines[app.row]
  kind = explanation.kind_of_days(line.history, app.plan_day, app.book.marks_on(app.plan_day))
  title = "Batches {line.batches()}×{line.recipe.batch} ─ {line.recipe.name} on {kind}"
  ui.panel(title, height: :fill, padding: (1, 0), () => {
    if explanation.about_limit(line) is some(words) {
      ui.text(words, if sellout.unmet_limit(line) is none { plain } else { alarm })
    }

    ui.row(height: :fill, gap: 2, () => {
      ui.column(width: :fill, () => {
        ui.text(explanation.advice(line), if line.evidence == :enough { plain } else { caution })
        if not line.history.days.is_empty() {
          // If the panel is short, it's these that are cut off, and not the advice. A column would
          // keep one row for them.
          ui.with_size((_, _) => {
            ui.text(
              "Sold, latest first (+ sold out):\n{explanation.past_sales(line.history)}",
              muted,
            )
          })
        }
      })

      if line.demand is some(known) {
        ui.column(width: :fill, () => {
          ui.label("Chance that each portion sells", muted, :right)
          ui.canvas(
            (edit frame) => demand_chart.draw(edit frame, known, line.portions(), line.recipe.batch)
          )
        })
      }
    })
  })
}
