// Counts the parts in a machine or on a shelf, through every level of assemblies.
import graph

// How many of each part or assembly something holds directly, by name.
pub type Contents = Map<Text, Count>

pub type Count = Int where it >= 1

// Where some parts of one kind sit: directly in this assembly, or in none.
pub data Spot { assembly: Text?, count: Count }

// All the parts of one kind in a machine or on a shelf.
pub type Holding { pub readonly count: Count, pub readonly spots: List<Spot> }
  claim @count == @spots.sum(spot => spot.count)

// Each of these assemblies holds the next, and the last holds the first.
pub data Loop { names: List<Text> }

// There are more of this part or assembly than an Int can count.
pub data TooMany { name: Text }

pub type Assemblies { outermost_first: Map<Text, Contents> }
  claim is_outermost_first(@outermost_first.entry_list())

// Each assembly comes before all that it holds, so none holds itself.
spec fn is_outermost_first(assemblies: [MapEntry<Text, Contents>]) -> Bool {
  every at in 0..assemblies.size {
    every earlier in 0..=at { not assemblies[at].value.has(assemblies[earlier].key) }
  }
}

// Says whether one assembly directly holds another, given their positions.
spec fn holds_directly(definitions: Map<Text, Contents>, outer: Int, inner: Int) -> Bool {
  0 <= outer < definitions.size
    and 0 <= inner < definitions.size
    and definitions.value_at(outer).has(definitions.key_at(inner))
}

fn list_nestings(definitions: Map<Text, Contents>) -> List<(Int, Int)> {
  claim every outer in 0..definitions.size {
    every inner in 0..definitions.size {
      if holds_directly(definitions, outer, inner) { result.has((outer, inner)) }
    }
  }

  var nestings = List<(Int, Int)>()
  for outer in 0..definitions.size {
    invariant every done in 0..outer {
      every inner in 0..definitions.size {
        if holds_directly(definitions, done, inner) { nestings.has((done, inner)) }
      }
    }

    held = definitions.value_at(outer).keys().filter_map(name => definitions.position(name))
    prove every inner in 0..definitions.size {
      if holds_directly(definitions, outer, inner) { held.has(inner) }
    }

    nestings.append(held.map(inner => (outer, inner)))
  }

  nestings
}

// Returns the position of each assembly once, after those of all that it holds.
fn innermost_first(definitions: Map<Text, Contents>) -> List<u32> {
  claim if succeeds {
    result.size == definitions.size and result.all_distinct(at => at)
  }

  claim if succeeds {
    every at in result { at < definitions.size }
  }

  claim if succeeds {
    every at in 0..definitions.size {
      any listed in result { listed == at }
    }
  }

  claim if succeeds {
    every at in 0..result.size {
      every later in at..result.size { not holds_directly(definitions, result[at], result[later]) }
    }
  }

  // The library proves this sort, but not `graph.dependency_order`, which would take the names.
  nesting = graph.Graph.from_edges(definitions.size, list_nestings(definitions))
    else panic("a station has fewer than 2^30 assemblies and nestings")
  order = nesting.reverse_toposort() catch graph.Cycle { nodes } {
    fail Loop { names: nodes.map(at => definitions.key_at(at)) }
  }

  proof pigeonhole(range_list(0, definitions.size), at => at, order.map(at => Int(at)))
  order
}

pub fn Assemblies.new(definitions: Map<Text, Contents>) -> Assemblies {
  claim if succeeds {
    every name: Text {
      identical(result.outermost_first.get(name), definitions.get(name))
    }
  }

  order = innermost_first(definitions).reversed()
  Assemblies {
    outermost_first: Map.of(order, at => (definitions.key_at(at), definitions.value_at(at))),
  }
}

pub fn Assemblies.has(self, name: Str) -> Bool { @outermost_first.has(name) }

fn Holding.add(edit self, name: Str, spot: Spot) {
  @count = @count.checked_add(spot.count) else fail TooMany { name }
  @spots.push(spot)
}

fn add_copies(edit found: Map<Text, Holding>, contents: Contents, copies: Count, assembly: Str?) {
  for name, each_holds in contents {
    count = each_holds.checked_mul(copies) else fail TooMany { name }
    spot = Spot { assembly, count }
    if edit found.get(name) is some(holding) {
      holding.add(name, spot)
    } else {
      found[name] = Holding { count, spots: [spot] }
    }
  }
}

// Returns what's left of `contents` when every assembly in it has been taken apart.
pub fn Assemblies.count_parts(self, contents: Contents) -> Map<Text, Holding> {
  var found = Map<Text, Holding>()
  add_copies(edit found, contents, 1, none)

  // In this order, all the copies of an assembly are found before it's taken apart. So each is
  // opened once, however many routes lead to it.
  for name, inside in @outermost_first {
    if found.swap_remove(name) is some(copies) {
      add_copies(edit found, inside, copies.count, name)
    }
  }

  found
}
