// One dish's part of a plan.
part of plan

pub type Evidence = too_thin | always_sold_out | often_sold_out | enough

// One dish in the plan.
pub data Line {
  recipe: Recipe,
  history: History,
  evidence: Evidence,
  // This is none if the history is too thin.
  demand: Demand?,
  limit: Limit?,
  // The batches that its limit calls for.
  needed_batches: Size,
  // All of those if there was room for them, and otherwise none.
  reserved_batches: Size = 0,
  // The batches that would earn the most if the stall had room for everything, and the dish no
  // limit.
  ideal_batches: Size,
  // The batches that it gets in the best mix that fits the stall's capacity, with those reserved.
  mix_batches: Size = 0,
  // It gets one more, out of the room that's left over, to find out more about its demand.
  has_extra_batch: Bool = false,
  // The portions that she typed instead.
  wanted: Portions?,
}

pub fn Line.suggested_batches(self) -> Size {
  @mix_batches + if @has_extra_batch { 1 } else { 0 }
}

pub fn Line.suggested(self) -> Int {
  claim result == suggestion_for(self)

  @suggested_batches() * @recipe.batch
}

// What she typed, rounded up to whole batches, or else the suggestion.
pub fn Line.batches(self) -> Size {
  if @wanted is some(portions) { portions.ceil_div(@recipe.batch) } else { @suggested_batches() }
}

pub fn Line.portions(self) -> Size { @batches() * @recipe.batch }

// A trial is an extra batch, or more than any similar day had the chance to sell.
pub fn Line.is_trial(self) -> Bool {
  @has_extra_batch or (@demand is some(known) and known.is_past_best_sellout(@suggested()))
}

// Whether the dish gets an extra batch if there's room for one.
pub fn Line.needs_extra_batch(self) -> Bool {
  @evidence == :often_sold_out
    and @demand is some(known)
    and 0 < @mix_batches * @recipe.batch <= known.most_sold()
}
