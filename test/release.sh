#!/bin/sh
# Adds the package to new projects as README.md says, and releases them. A release proves the
# package's claims again, for just the code that its program reaches and without proofs/found/. So it
# can fail even though `stet prove` passes here.
set -eu
package=$PWD
projects=$(mktemp -d)
trap 'rm -rf "$projects"' EXIT

# Takes a project's name and what its program should print. The program is on standard input.
release() (
  cat > "$projects/main.stet"
  cd "$projects"
  stet new "$1" tool empty
  cd "$1"
  stet add "$package" local/rewind
  mv ../main.stet src/main.stet
  stet release
  out/main > ../printed
  echo "$2" | diff - ../printed
)

# Prints README.md's first block of code in the given language.
first_block() {
  awk -v language="$1" '
    is_inside && /^```$/ { exit }
    is_inside { print }
    $0 == "```" language { is_inside = 1 }' README.md
}

first_block stet | release example "$(first_block text)"

release quick "55 55" <<'END'
import local/rewind { Planner }

fn main() {
  planner = Planner([5, 40, 5], 2, search: :quick)
  Console.print("{planner.cost(2)} {planner.floor(2)}")
}
END

# This one makes every call, with arguments that a proof knows nothing about. It also rests a claim
# of its own on the package's.
release everything "[true, true, true, true]" <<'END'
import local/rewind { Planner, Search, SlowStore, default_memory_limit }

fn plans(costs: [Int], slots: Int, store: SlowStore?, limit: Int, search: Search) -> Bool {
  claim never panics
  claim terminates
  claim if succeeds { result }

  planner = Planner(costs, slots, store, limit, search)
  planner.floor(slots) <= planner.cost(slots)
    and planner.plan(slots, longest_advance: slots).cost == planner.cost(slots)
    and planner.savings().all(row => row.saved >= 0)
    and planner.last_state() == costs.size
    and planner.has_slow_store() == (store is not none)
}

fn main() {
  costs = List.filled_by(1001, step => 1 + step % 100)
  stores: List<SlowStore?> = [none, SlowStore { save_cost: 300, restore_cost: 200 }]
  var results = List<Bool>()
  for search in Search.all {
    for store in stores { results.push(plans(costs, 3, store, default_memory_limit, search)) }
  }

  Console.print("{results}")
}
END
