// Counts the parts in a machine or on a shelf, through every level of assemblies.
import graph

part counting_proofs

// How many of each part or assembly something holds directly, by name.
pub type Contents = Map<Text, Count>

pub type Count = Int where it >= 1

// Where some parts of one kind sit: directly in this assembly, or in none.
pub data Spot { assembly: Text?, count: Count }

// All the parts of one kind in a machine or on a shelf.
pub type Holding { pub readonly count: Count, pub readonly spots: List<Spot> }
  claim @count == @spots.sum(spot => spot.count)

// Each of these assemblies holds the next, and the last holds the first.
pub data Loop { names: List<Text> }

// There are more of this part or assembly than an Int can count.
pub data TooMany { name: Text }

pub type Assemblies { outermost_first: Map<Text, Contents> }
  claim is_outermost_first(@outermost_first.entry_list())

// Each assembly comes before all that it holds, so none holds itself.
spec fn is_outermost_first(assemblies: [MapEntry<Text, Contents>]) -> Bool {
  every at in 0..assemblies.size {
    every earlier in 0..=at { not assemblies[at].value.has(assemblies[earlier].key) }
  }
}

// Says whether one assembly directly holds another, given their positions.
spec fn holds_directly(definitions: Map<Text, Contents>, outer: Int, inner: Int) -> Bool {
  0 <= outer < definitions.size
    and 0 <= inner < definitions.size
    and definitions.value_at(outer).has(definitions.key_at(inner))
}

fn list_nestings(definitions: Map<Text, Contents>) -> List<(Int, Int)> {
  claim every outer in 0..definitions.size {
    every inner in 0..definitions.size {
      if holds_directly(definitions, outer, inner) { result.has((outer, inner)) }
    }
  }

  var nestings = List<(Int, Int)>()
  for outer in 0..definitions.size {
    held = definitions.value_at(outer).keys().filter_map(name => definitions.position(name))
    prove every inner in 0..definitions.size {
      if holds_directly(definitions, outer, inner) { held.has(inner) }
    }

    nestings.append(held.map(inner => (outer, inner)))
  }

  nestings
}

// Returns the position of each assembly once, after those of all that it holds.
fn innermost_first(definitions: Map<Text, Contents>) -> List<u32> {
  claim if succeeds {
    result.size == definitions.size and result.all_distinct(at => at)
  }

  claim if succeeds {
    every at in result { at < definitions.size }
  }

  claim if succeeds {
    every at in 0..definitions.size {
      any listed in result { listed == at }
    }
  }

  claim if succeeds {
    every at in 0..result.size {
      every later in at..result.size { not holds_directly(definitions, result[at], result[later]) }
    }
  }

  // The library proves this sort, but not `graph.dependency_order`, which would take the names.
  nesting = graph.Graph.from_edges(definitions.size, list_nestings(definitions))
    else panic("a station has fewer than 2^30 assemblies and nestings")
  order = nesting.reverse_toposort() catch graph.Cycle { nodes } {
    fail Loop { names: nodes.map(at => definitions.key_at(at)) }
  }

  proof pigeonhole(range_list(0, definitions.size), at => at, order.map(at => Int(at)))
  order
}

pub fn Assemblies.new(definitions: Map<Text, Contents>) -> Assemblies {
  claim if succeeds {
    every name: Text {
      identical(result.outermost_first.get(name), definitions.get(name))
    }
  }

  order = innermost_first(definitions).reversed()
  Assemblies {
    outermost_first: Map.of(order, at => (definitions.key_at(at), definitions.value_at(at))),
  }
}

pub fn Assemblies.has(self, name: Str) -> Bool { @outermost_first.has(name) }

// How many of `part` there are in one `name`, by every route through at most `levels` assemblies.
spec fn Assemblies.parts_within(self, levels: Int, name: Str, part: Str) -> Int {
  decreases levels

  inside = @outermost_first.get(name) else return if name == part { 1 } else { 0 }
  if levels <= 0 { return 0 }
  inside.entry_list().sum(item => item.value * @parts_within(levels - 1, item.key, part))
}

// No route passes through an assembly twice, so this many levels cover them all.
spec fn Assemblies.parts_in_one(self, name: Str, part: Str) -> Int {
  @parts_within(@outermost_first.size, name, part)
}

spec fn Assemblies.parts_in(self, contents: Contents, part: Str) -> Int {
  contents.entry_list().sum(item => item.value * @parts_in_one(item.key, part))
}

// The same, for a count that's under way.
spec fn Assemblies.parts_among(self, found: Map<Text, Holding>, part: Str) -> Int {
  found.entry_list().sum(item => item.value.count * @parts_in_one(item.key, part))
}

fn Holding.add(edit self, name: Str, spot: Spot) {
  @count = @count.checked_add(spot.count) else fail TooMany { name }
  @spots.push(spot)
}

fn Assemblies.add_copies(
  self,
  edit found: Map<Text, Holding>,
  contents: Contents,
  copies: Count,
  assembly: Str?,
) {
  claim if succeeds {
    every part: Text {
      @parts_among(found, part)
        == @parts_among(old found, part) + copies * @parts_in(contents, part)
    }
  }

  claim every name, _ in found { (old found).has(name) or contents.has(name) }

  spec var done = 0
  for name, each_holds in contents {
    invariant every part: Text {
      @parts_among(found, part)
        == @parts_among(old found, part)
          + copies * contents.entry_list()[..done]
            .sum(item => item.value * @parts_in_one(item.key, part))
    }

    spec done += 1
    count = each_holds.checked_mul(copies) else fail TooMany { name }
    spot = Spot { assembly, count }
    if edit found.get(name) is some(holding) {
      holding.add(name, spot)
    } else {
      found[name] = Holding { count, spots: [spot] }
    }
  }
}

// Returns what's left of `contents` when every assembly in it has been taken apart.
pub fn Assemblies.count_parts(self, contents: Contents) -> Map<Text, Holding> {
  claim if succeeds {
    every part: Text {
      (result.get(part)?.count else 0) == @parts_in(contents, part)
    }
  }

  claim if succeeds {
    every name, _ in result { not @outermost_first.has(name) }
  }

  var found = Map<Text, Holding>()
  @add_copies(edit found, contents, 1, none)

  // In this order, all the copies of an assembly are found before it's taken apart. So each is
  // opened once, however many routes lead to it.
  for at in 0..@outermost_first.size {
    invariant every part: Text { @parts_among(found, part) == @parts_in(contents, part) }
    invariant every done in 0..at { not found.has(@outermost_first.key_at(done)) }

    name = @outermost_first.key_at(at)
    prove every part: Text {
      @parts_in_one(name, part) == @parts_in(@outermost_first.value_at(at), part)
    } by {
      no_level_is_missed(self, name, part)
    }

    if found.swap_remove(name) is some(copies) {
      @add_copies(edit found, @outermost_first.value_at(at), copies.count, name)
    }
  }

  prove every part: Text { @parts_among(found, part) == (found.get(part)?.count else 0) } by {
    only_parts_are_left(self, found, part)
  }

  found
}
