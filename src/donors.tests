// Each candidate has these numbers of spares 0 and 1. It supplies this much to the one vital
// service, which has `reserve` to spare.
fn problem(wanted: [Count], reserve: Int, candidates: [([Int; 2], Int)]) -> Problem {
  Problem {
    wants: List.filled_by(wanted.size, spare => Want { count: wanted[spare], spares: [spare] }),
    at_hand: [0, 0],
    reserves: [reserve],
    candidates: candidates.map(((counts, supply)) => {
      held = [0, 1].filter(spare => counts[spare] > 0)
      Candidate {
        spares: Map.of(held, spare => (spare, Count(counts[spare]))),
        vital_supplies: if supply > 0 { [(0, supply)] } else { [] },
      }
    }),
  }
}

fn chosen(wanted: [Count], reserve: Int, candidates: [([Int; 2], Int)]) -> List<Int>? {
  (machines, _) = try problem(wanted, reserve, candidates).choose()
  machines
}

test "nothing is stopped if there's enough at hand" {
  (machines, _) = Problem { ..problem([2], 0, [([2, 0], 0)]), at_hand: [2, 0] }.choose()
    else panic("the repair can be finished")
  expect machines.is_empty()
}

test "two cheap donors beat one dear one, but a cheap one isn't stopped for nothing" {
  expect chosen([2], 0, [([1, 0], 0), ([1, 0], 0), ([2, 0], 0)]) == [0, 1]
  expect chosen([1, 1], 0, [([1, 0], 0), ([1, 1], 0)]) == [1]
}

test "the fewest vital machines are stopped, and then the dearest is as cheap as it can be" {
  expect chosen([2], 9, [([1, 0], 1), ([1, 0], 1), ([2, 0], 1)]) == [2]
  expect chosen([4], 9, [([1, 0], 1), ([2, 0], 1), ([2, 0], 1), ([3, 0], 1)]) == [1, 2]
}

test "a cheaper vital donor is worth stopping more ordinary ones" {
  expect chosen([3], 9, [([1, 0], 0), ([1, 0], 0), ([1, 0], 1), ([3, 0], 1)]) == [0, 1, 2]
}

test "donors that are safe singly may not be together" {
  expect chosen([1, 1], 3, [([1, 0], 2), ([0, 1], 2)]) is none
  expect chosen([1, 1], 3, [([1, 0], 2), ([0, 1], 2), ([0, 1], 1)]) == [0, 2]
}

test "many like machines don't all have to be tried" {
  expect chosen([8], 99, List.filled(200, ([1, 0], 1))) == [0, 1, 2, 3, 4, 5, 6, 7]
  expect chosen([8, 1], 99, List.filled(200, ([1, 0], 1))) is none
}

test "each part's most to be had has a safe set of its own, and stops at the number wanted" {
  candidates = [([1, 0], 0), ([3, 0], 3), ([2, 0], 2), ([2, 0], 2), ([0, 5], 4), ([9, 9], 5)]
  expect problem([9, 9], 4, candidates).most_to_be_had() == [5, 5]
  expect problem([4, 2], 4, candidates).most_to_be_had() == [4, 2]
  expect problem([9, 9], -1, candidates).most_to_be_had() == [1, 0]
  expect problem([8, 1], 99, List.filled(200, ([1, 0], 1))).most_to_be_had() == [8, 0]
}
