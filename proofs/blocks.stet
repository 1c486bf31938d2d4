part of blocks

// The states compete to start the last segment of each block that begins at `base`.
spec data Contest { costs: Costs, slots: Int, base: Int }

spec fn Contest.uses(self, fast: FastSlots) -> Bool {
  identical(fast.costs, @costs) and fast.slots == @slots >= 1
}

spec fn Contest.has(self, candidate: Candidate) -> Bool {
  start = candidate.start
  0 <= @base <= start
    and candidate.other_costs
      == @costs.distance(@base, start) + in_block(@costs, @slots, @base, start)
}

// The best start up to `latest`, for the block that ends at `last`.
spec fn Contest.winner(self, latest: Int, last: Int) -> Int {
  if @base <= latest <= last { best_start(@costs, @slots, @base, last + 1, latest) } else { -1 }
}

spec fn Contest.wins(self, latest: Int, last: Int) -> Bool { @winner(latest, last) == latest }

// The queue has the best start up to `latest`, for each block that ends in `latest..until`. Only
// its front can have been the best for one that ends by `expired`.
spec fn Contest.is_queue(self, queue: [Candidate], latest: Int, expired: Int, until: Int) -> Bool {
  every at, candidate in queue {
    best_until = if at + 1 < queue.size { queue[at + 1].best_from } else { until }
    @has(candidate)
      and candidate.start <= latest
      and candidate.best_from < best_until <= until
      and (if at == 0 { candidate.best_from <= latest } else { candidate.best_from > expired })
      and every last in max(candidate.best_from, latest)..best_until {
        @winner(latest, last) == candidate.start
      }
  }
}

proof fn segment_fits(contest: Contest, candidate: Candidate, last: Int) {
  require contest.has(candidate), candidate.start <= last < contest.costs.last_state()

  segment = in_slots(contest.costs, contest.slots, candidate.start, last)
  claim 0 <= candidate.other_costs + segment <= Int.max_value()

  one_run_per_state_is_enough(contest.costs, contest.slots, candidate.start, last)
  if candidate.start > contest.base {
    block_is_bounded(contest.costs, contest.slots, contest.base, candidate.start)
  }
}

proof fn keeps_winning(contest: Contest, latest: Int, from: Int) {
  require contest.slots >= 1, contest.base <= latest <= from, contest.wins(latest, from)
  claim every last in from..contest.costs.last_state() { contest.wins(latest, last) } by {
    start_follows_next(contest.costs, contest.slots, contest.base, latest, from + 1, last + 1)
  }
}

proof fn keeps_earlier_ends(contest: Contest, queue: [Candidate], latest: Int, lost: Int) {
  require contest.slots >= 1, contest.base < latest <= lost, not contest.wins(latest, lost)
  require contest.is_queue(queue, latest - 1, latest - 1, lost + 1)
  claim contest.is_queue(queue, latest, latest - 1, lost + 1)

  prove every last in latest..=lost {
    contest.winner(latest, last) == contest.winner(latest - 1, last)
  } by {
    start_follows_next(contest.costs, contest.slots, contest.base, latest, last + 1, lost + 1)
  }
}

proof fn takes_later_ends(contest: Contest, queue: [Candidate], added: Candidate, won_from: Int) {
  latest = added.start
  end = contest.costs.last_state()

  require contest.slots >= 1, contest.has(added), contest.base < latest < added.best_from < end
  require queue.last() is some(rival) and rival.best_from < added.best_from <= won_from
  require contest.is_queue(queue, latest - 1, latest - 1, won_from)
  require contest.wins(latest, added.best_from), not contest.wins(latest, added.best_from - 1)

  claim contest.is_queue(queue + [added], latest, latest - 1, end)

  keeps_earlier_ends(contest, queue, latest, added.best_from - 1)
  keeps_winning(contest, latest, added.best_from)
}
