// A panel of one dish's latest days, with a bar for each.
import time { Date }
import extra/term_ui as ui
import extra/tui { Frame, Style }
import ./book { Book, Dish, Entry }
import ./widgets { caution, muted, plain }
import ./wording

const marks_column = 12
const figures_column = 25
const bar_column = 39
const sold_out_label = " sold out"

pub fn show(book: Book, dish: Dish, last: Date) {
  ui.panel("{dish.recipe.name}: █ sold  ░ left over", height: :fill, padding: (1, 0), () => {
    ui.canvas((edit frame) => draw(edit frame, book, dish, last))
  })
}

fn draw(edit frame: Frame, book: Book, dish: Dish, last: Date) {
  dates = List.filled_by(frame.rows, back => last.plus_days(-back)).filter_map(date => date)

  // The largest open day fills the width.
  var scale = 1
  for date in dates {
    if not book.marks_on(date).is_closed and dish.entries.get(date) is some(entry) {
      scale = max(scale, entry.prepared)
    }
  }

  for row, date in dates {
    marks = book.marks_on(date)
    frame.put(0, row, wording.short_date(date), if marks.is_closed { muted } else { plain })
    if marks.is_closed {
      frame.put(marks_column, row, "closed", muted)
      continue
    }

    frame.put(marks_column, row, wording.weather_and_holiday(marks), Style { color: :cyan })
    if dish.entries.get(date) is some(entry) {
      draw_entry(edit frame, row, entry, scale)
    } else {
      frame.put(figures_column, row, "-".pad_start(5), muted)
    }
  }
}

fn draw_entry(edit frame: Frame, row: Int, entry: Entry, scale: Int) {
  count: Text = if entry.sold is some(sold) { "{sold}" } else { "?" }
  frame.put(figures_column, row, "{count.pad_start(5)} of {entry.prepared}", plain)

  sold = entry.sold else return
  width = max(frame.columns - bar_column - sold_out_label.size, 0)
  sold_cells = sold * width / scale
  all_cells = entry.prepared * width / scale
  frame.put(bar_column, row, "█".repeat(sold_cells), Style { color: :green })
  frame.append("░".repeat(all_cells - sold_cells), Style { color: :red })
  if entry.is_sold_out() { frame.append(sold_out_label, caution) }
}
