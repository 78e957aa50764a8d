// Keeps enough spares set aside to finish a repair, though one kind of spare may fit several of its
// parts. This is a maximum flow. The graph library's only counts to 2^32, and starts afresh each
// time. Kinds of spare are numbered from 0.
import ./counting { Count }

// A part that's wanted, and the kinds of spare that fit it.
pub data Want { count: Count, spares: List<Int> }

// There are too few of these spares, together, for the wants that nothing else fits.
pub data Shortage { spares: Set<Int> }

// For each kind of spare, `earmarks` has how many are set aside for each want, and `free` the rest.
pub type Pool { wants: List<Want>, free: List<i128>, earmarks: List<Map<Int, Int>> }

// A want can give back this spare, if it's given another.
type Trade { want: Int, gives_back: Int }

// Fails with a Shortage if `stock`, which counts each kind of spare, can't meet all the wants.
pub fn Pool.new(wants: [Want], take stock: List<i128>) -> Pool {
  var pool = Pool { wants, earmarks: List.filled(stock.size, Map<Int, Int>()), free: stock }
  for at, want in wants {
    var lacking: Int = want.count
    while lacking > 0 {
      (spare, count) = pool.take_any(want.spares, lacking)
      pool.earmarks[spare].get_or_insert(at, 0) += count
      lacking -= count
    }
  }

  pool
}

// Finds the fewest trades that would free one of these spares. Returns the free spare that they
// start from, and then the trades in order.
fn Pool.find_trades(self, spares: [Int]) -> (Int, List<Trade>) {
  var reached = Map<Int, Trade?>(), asked = Set<Int>(), at = 0
  for spare in spares { reached[spare] = none }
  while at < reached.size {
    spare = reached.key_at(at)
    if @free[spare] > 0 {
      var trades = List<Trade>()
      while reached[trades.last()?.gives_back else spare] is some(trade) { trades.push(trade) }
      return (spare, trades)
    }

    for want, count in @earmarks[spare] {
      if count == 0 or not asked.add(want) { continue }
      for other in @wants[want].spares {
        if not reached.has(other) { reached[other] = Trade { want, gives_back: spare } }
      }
    }

    at += 1
  }

  fail Shortage { spares: Set.of(reached.keys()) }
}

// Takes out some of one of these spares, and returns which and how many.
fn Pool.take_any(edit self, spares: [Int], most: Int) -> (Int, Int) {
  (start, trades) = @find_trades(spares)
  var count = Int(min(i128(most), @free[start])), in_hand = start
  for trade in trades { count = min(count, @earmarks[trade.gives_back][trade.want]) }

  @free[start] -= count
  for trade in trades {
    @earmarks[in_hand].get_or_insert(trade.want, 0) += count
    @earmarks[trade.gives_back][trade.want] -= count
    in_hand = trade.gives_back
  }

  (in_hand, count)
}

// Takes out as many of a spare as the wants can do without, up to `most`, and returns how many.
pub fn Pool.withdraw(edit self, spare: Int, most: Int) -> Int {
  claim result <= max(most, 0)

  var taken = 0
  while taken < most {
    (_, count) = @take_any([spare], most - taken) catch Shortage { .. } { break }
    taken += count
  }

  taken
}

pub fn Pool.deposit(edit self, spare: Int, count: Int) { @free[spare] += count }

// Stops setting spares aside for a want.
pub fn Pool.release(edit self, want: Int) {
  for spare in @wants[want].spares { @free[spare] += (@earmarks[spare].swap_remove(want) else 0) }
}
