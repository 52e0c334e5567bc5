// The chance that a dish sells out, for the portions that she'd prepare, and whether that's within
// her limit.
import ./book { Limit }
import ./demand { Percent, is_rounded_up }
import ./plan { Line }

pub type Sellout =
  | nothing_prepared
  | too_thin
  | exactly(Percent)
  | at_most(Percent)  // She'd prepare more than the best day's sellout.

pub fn of_line(line: Line) -> Sellout {
  claim (result is :nothing_prepared) == (line.portions() == 0)
  claim (result is :too_thin) == (line.portions() > 0 and line.demand is none)

  // It's the chance that the last portion sells, as far as any similar day got.
  claim if line.demand is some(known) and 0 < line.portions() < known.chances.size {
    result is :exactly(percent) and is_rounded_up(known.chances[line.portions() - 1], percent)
  }

  claim if line.demand is some(known) and line.portions() >= known.chances.size {
    if known.chances[known.chances.size - 1] == 0 {
      result is :exactly(0)
    } else {
      result is :at_most(percent) and is_rounded_up(known.chances[known.chances.size - 1], percent)
    }
  }

  prepared = line.portions()
  if prepared == 0 { return :nothing_prepared }
  known = line.demand else return :too_thin
  percent = known.sellout_percent(prepared)
  if known.is_past_best_sellout(prepared) { :at_most(percent) } else { :exactly(percent) }
}

// Returns the dish's limit if she has to be warned that it may not be met.
pub fn unmet_limit(line: Line) -> Limit? {
  claim is_met_or_flagged(line, line.portions(), result)

  limit = try line.limit
  known = line.demand else return limit
  if known.is_within_limit(limit, line.portions()) { none } else { limit }
}

// **A limit is either met by the estimate or flagged,** and nothing else is flagged.
pub spec fn is_met_or_flagged(line: Line, portions: Int, flag: Limit?) -> Bool {
  if line.limit is some(limit) and line.demand is some(known) and known.meets(limit, portions) {
    flag is none
  } else {
    flag == line.limit
  }
}

pub fn Sellout.figure(self) -> Text {
  match self {
    :nothing_prepared => "-"
    :too_thin => "?"
    :exactly(percent) => "{percent}%"
    :at_most(percent) => "0-{percent}%"
  }
}
