// The reasons for which a request is refused.

pub type Problem =
  | negative_step_cost(step: Int)
  | negative_slow_store_cost
  | costs_too_large
  | too_few_slots(fewest: Int)
  | beyond_max_slots(max_slots: Int)
  | longest_advance_below_one
  // The numbers are in bytes. An estimate that's too large for an Int is given as the largest one.
  | over_memory_limit(estimate: Int, limit: Int, quick_search_fits: Bool)
  // The same, for a plan whose advances would be cut into too many pieces.
  | pieces_over_memory_limit(estimate: Int, limit: Int)

Problem is Shown {
  fn text(self) -> Text {
    match self {
      :negative_step_cost(step) => "step {step} has a negative cost"
      :negative_slow_store_cost => "the slow store has a negative charge"
      :costs_too_large => "a plan's cost might not fit in an Int, so give costs in a coarser unit"
      :too_few_slots(fewest) => "a plan needs at least {fewest.with_noun("slot", "slots")}"
      :beyond_max_slots(max_slots) => "the planner was made with a max_slots of only {max_slots}"
      :longest_advance_below_one => "the longest advance must be at least 1"
      :over_memory_limit(estimate, _, quick_search_fits) if estimate == Int.max_value() => {
        "planning needs more memory than any limit allows, so {ways_to_need_less(quick_search_fits)}"
      }
      :over_memory_limit(estimate, limit, quick_search_fits) => {
        "planning may take {estimate.with_commas()} bytes, but the limit is {limit.with_commas()}, "
          + "so raise memory_limit, or {ways_to_need_less(quick_search_fits)}"
      }
      :pieces_over_memory_limit(estimate, _) if estimate == Int.max_value() => {
        "the plan needs more memory than any limit allows, so raise longest_advance"
      }
      :pieces_over_memory_limit(estimate, limit) => {
        "the plan may take {estimate.with_commas()} bytes, but the limit is {limit.with_commas()}, "
          + "so raise memory_limit or longest_advance"
      }
    }
  }
}

fn ways_to_need_less(quick_search_fits: Bool) -> Str {
  if quick_search_fits {
    "use fewer steps or slots, or try the quick search"
  } else {
    "use fewer steps or slots"
  }
}
