// The reasons for which a request is refused.
import ./memory { quick_search_would_fit }

pub type Problem =
  | negative_step_cost(step: Int)
  | negative_slow_store_cost
  | costs_too_large
  | too_few_slots(fewest: Int)
  | beyond_max_slots(max_slots: Int)
  // Both are in bytes. An estimate that's too large for an Int is given as the largest one.
  | over_memory_limit(estimate: Int, limit: Int)

Problem is Shown {
  fn text(self) -> Text {
    match self {
      :negative_step_cost(step) => "step {step} has a negative cost"
      :negative_slow_store_cost => "the slow store has a negative charge"
      :costs_too_large => "a plan's cost might not fit in an Int, so give costs in a coarser unit"
      :too_few_slots(fewest) => "a plan needs at least {fewest.with_noun("slot", "slots")}"
      :beyond_max_slots(max_slots) => "the planner was made with a max_slots of only {max_slots}"
      :over_memory_limit(estimate, limit) if estimate == Int.max_value() => {
        "planning needs more memory than any limit allows, so {ways_to_need_less(estimate, limit)}"
      }
      :over_memory_limit(estimate, limit) => {
        "planning may take {estimate.with_commas()} bytes, but the limit is {limit.with_commas()}, "
          + "so raise memory_limit, or {ways_to_need_less(estimate, limit)}"
      }
    }
  }
}

fn ways_to_need_less(estimate: Int, limit: Int) -> Str {
  if quick_search_would_fit(estimate, limit) {
    "use fewer steps or slots, or try the quick search"
  } else {
    "use fewer steps or slots"
  }
}
