test "a spare that fits two wants is kept for the one that has no other" {
  var pool = Pool([Want { count: 2, spares: [0, 1] }, Want { count: 1, spares: [0] }], [2, 3])
  expect pool.withdraw(0, 5) == 1
  expect pool.withdraw(1, 5) == 1
  pool.release(0)
  expect pool.withdraw(0, 5) == 0 and pool.withdraw(1, 5) == 2
}

test "the largest counts are traded in bulk" {
  most = Int.max_value()
  wants = [Want { count: most, spares: [0, 1] }, Want { count: most, spares: [0] }]
  var pool = Pool(wants, [most, i128(most) * 2])
  expect pool.withdraw(0, most) == 0 and pool.withdraw(1, most) == most
}

type Few = Int where 0 <= it <= 4
type Position = Int where 0 <= it <= 3
type Step = withdraw(Position, Few) | deposit(Position, Few) | release(Position)

fn is_short(wants: [Want], stock: [i128], spares: [Int]) -> Bool {
  confined = wants.filter(want => want.spares.all(spare => spares.has(spare)))
  spares.sum(spare => stock[spare]) < confined.sum(want => want.count)
}

// By Hall's theorem, all the wants can be met just if no group of spares is short.
fn can_meet(wants: [Want], stock: [i128]) -> Bool {
  groups = List.filled_by(16, bits => [0, 1, 2, 3].filter(spare => ((bits >> spare) & 1) == 1))
  not groups.any(spares => is_short(wants, stock, spares))
}

test "a pool gives up just what the wants can do without" (
  drawn: [(Position, [Bool; 4]); 4],
  stocked: [(Few, Few); 4],
  steps: List<Step>,
) {
  wants = List.filled_by(4, at => {
    (extra, fits) = drawn[at]
    Want { count: extra + 1, spares: [0, 1, 2, 3].filter(spare => spare == at or fits[spare]) }
  })

  var stock = stocked.map(((some_of_it, more)) => i128(some_of_it + more))
  var open: List<Int> = [0, 1, 2, 3]
  var pool = Pool(wants, stock) catch Shortage { spares } {
    expect is_short(wants, stock, spares.keys())
    return
  }

  expect can_meet(wants, stock)
  for step in steps {
    match step {
      :deposit(spare, count) => {
        pool.deposit(spare, count)
        stock[spare] += count
      }
      :release(want) => {
        pool.release(want)
        open.retain(other => other != want)
      }
      :withdraw(spare, most) => {
        taken = pool.withdraw(spare, most)
        stock[spare] -= taken
        expect 0 <= taken <= most and can_meet(open.map(at => wants[at]), stock)

        var fewer = copy stock
        fewer[spare] -= 1
        expect taken == most or not can_meet(open.map(at => wants[at]), fewer)
      }
    }
  }
}
