import ./fixtures { days_ago }
import ./plan

test "on any weekday, the sample shows each kind of history" {
  ago = each(0..7)
  tomorrow = plan.make(stall(days_ago(ago + 1)), days_ago(ago))
  expect tomorrow.lines.map(line => line.evidence)
    == [:enough, :enough, :always_sold_out, :too_thin]
}
