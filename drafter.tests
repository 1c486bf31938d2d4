import ./costs { SlowStore }

test "of equally cheap drafts, one that has the slow store wins" {
  // With a slot for each step, every draft runs each step once.
  costs = Costs([4, 5, 6], SlowStore { save_cost: 9, restore_cost: 9 })
  storeless = costs.without_slow_store()
  var rough = RoughSearch(storeless)
  for _ in 0..3 { rough = rough.with_another_slot(storeless) }

  drafters = drafters_for(costs, storeless)
  drafts = drafters.flat_map(drafter => drafter.drafts(rough))
  expect drafts.map(draft => draft.cost) == [15, 15, 15, 15]
  expect drafts.map(draft => draft.setup.has_slow_store) == [true, true, false, false]
  expect best_draft(drafters, rough, proof_only(costs)).setup.has_slow_store
}
