// Draws the Kaplan-Meier curve: how likely each portion is to sell.
import extra/tui { Frame, Style }
import ./book { BatchSize }
import ./demand { Demand, certain }

const eighths = [" ", "▁", "▂", "▃", "▄", "▅", "▆", "▇", "█"]
const margin = 5
const axis_style = Style { dim: true }

// The portions that she'd prepare are green. Past the best day's sellout the curve is only an upper
// bound, so it's shaded.
pub fn draw(edit frame: Frame, known: Demand, prepared: Size, batch: BatchSize) {
  width = frame.columns - margin
  height = frame.rows - 1
  if width < 1 or height < 1 { return }

  span = max(known.most_sold(), prepared) + batch
  for column in 0..width {
    served = column * span / width
    level = (known.chance_after(served) * height * 8).ceil_div(certain)
    style = if served < prepared { Style { color: :green } } else { axis_style }
    for step in 0..height {
      filled = (level - step * 8).clamp(0, 8)
      glyph = if filled > 0 and served >= known.most_sold() { "░" } else { eighths[filled] }
      frame.put(margin + column, height - 1 - step, glyph, style)
    }
  }

  frame.put(0, height - 1, "  0%", axis_style)
  frame.put(0, 0, "100%", axis_style)
  frame.put(margin, height, "0", axis_style)

  // The marker's label goes on whichever side has room, and the axis's end gives way to it.
  marker = margin + min((prepared * width).ceil_div(span), width) - 1
  digits = "{prepared}".size
  end = "{span}"
  if marker + 2 < frame.columns - end.size {
    frame.put(frame.columns - end.size, height, end, axis_style)
  }

  if prepared > 0 {
    label_style = Style { color: :green, bold: true }
    if marker - digits > margin + 1 {
      frame.put(marker - digits, height, "{prepared}▲", label_style)
    } else {
      frame.put(marker, height, "▲{prepared}", label_style)
    }
  }
}
