// Plans which states of a long forward computation to save, so that they can be visited backward
// with limited storage and the least repeated work.

pub module

import ./costs

pub type Problem = costs.Problem
pub type SlowStore = costs.SlowStore
