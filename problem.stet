// The reasons for which a request is refused.

pub type Problem =
  | negative_step_cost(step: Int)
  | negative_slow_store_cost
  | costs_too_large
  | too_few_slots(fewest: Int)
  | beyond_max_slots(max_slots: Int)

Problem is Shown {
  fn text(self) -> Text {
    match self {
      :negative_step_cost(step) => "step {step} has a negative cost"
      :negative_slow_store_cost => "the slow store has a negative charge"
      :costs_too_large => "a plan's cost might not fit in an Int, so give costs in a coarser unit"
      :too_few_slots(fewest) => "a plan needs at least {fewest.with_noun("slot", "slots")}"
      :beyond_max_slots(max_slots) => "the planner was made with a max_slots of only {max_slots}"
    }
  }
}
