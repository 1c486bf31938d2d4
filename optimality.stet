// Why no plan of any shape is cheaper than the recurrences say. This file is only here for its
// proofs.
part proofs/covers, proofs/reordering

import ./costs { Costs }
import ./recurrence { in_slots, more_slots_cost_no_more, no_split_is_cheaper }
import ./route { is_segment }
import ./slow_recurrence {
  best_next, block_cost, chosen_start, in_block, least_cost, no_block_is_cheaper,
  no_start_is_cheaper, with_store,
}
import ./writer { is_rising }
