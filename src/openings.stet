// Finds the openings in a decade: touching stands that haven't regrown count as one.
import ./forest { Cuts, Forest }
import ./roads { StandId }
import ./units { Area, Decade }

pub data Opening { stands: List<StandId>, area: Area }

pub spec fn touches(forest: Forest, one: StandId, other: StandId) -> Bool {
  forest.borders.has((one, other)) or forest.borders.has((other, one))
}

// Whether these stands are an opening, or part of one. They're all open and all different, and each
// touches one that's listed before it.
pub spec fn is_opening(forest: Forest, cuts: [Cuts], decade: Decade, group: [StandId]) -> Bool {
  cuts.size == forest.stands.size and every at, id in group {
    id < forest.stands.size
      and forest.council.is_open(forest.stands[id], cuts[id], decade)
      and (every earlier in 0..at { group[earlier] != id })
      and (at == 0 or any earlier in 0..at { touches(forest, group[earlier], id) })
  }
}

// In hundredths, like an Area's units.
pub spec fn area_of(forest: Forest, group: [StandId]) -> Int {
  group.sum(id => if id < forest.stands.size { forest.stands[id].area.units } else { 0 })
}

// If nothing is open, the result has no stands and no area.
pub fn largest_opening(forest: Forest, cuts: [Cuts], decade: Decade) -> Opening {
  require cuts.size == forest.stands.size

  // It's a real opening, its area is right, and none is larger.
  claim is_opening(forest, cuts, decade, result.stands)
  claim result.area.units == area_of(forest, result.stands)
  claim every group: List<StandId> {
    if is_opening(forest, cuts, decade, group) { area_of(forest, group) <= result.area.units }
  }

  is_open =
    List.filled_by(cuts.size, id => forest.council.is_open(forest.stands[id], cuts[id], decade))
  neighbors = open_neighbors(forest, is_open)
  var largest = Opening { stands: [], area: 0 }, is_found = List.filled(cuts.size, false)
  for start in 0..cuts.size {
    // Openings are found whole, so one that has a stand among those found has been measured.
    invariant splits_no_opening(neighbors, is_found)
    invariant every id in 0..start { is_found[id] or not is_open[id] }
    invariant every group: List<StandId> {
      if is_opening(forest, cuts, decade, group) and group.size > 0 and is_found[group[0]] {
        area_of(forest, group) <= largest.area.units
      }
    }

    if is_found[start] or not is_open[start] { continue }
    spec found_before = is_found
    stands = spread_from(start, neighbors, edit is_found)
    prove every group: List<StandId> {
      if is_opening(forest, cuts, decade, group) and group.size > 0 and stands.has(group[0]) {
        area_of(forest, group) <= area_of(forest, stands)
      }
    } by {
      on_one_side(neighbors, found_before, group)
      on_one_side(neighbors, is_found, group)
      part_is_no_larger(forest, group, stands)
    }

    area = stands.sum(id => forest.stands[id].area)
    if area > largest.area { largest = Opening { stands, area } }
  }

  largest
}

// For each open stand, the open stands that it touches.
fn open_neighbors(forest: Forest, is_open: [Bool]) -> List<List<StandId>> {
  require is_open.size == forest.stands.size
  claim result.size == is_open.size
  claim every one, listed in result {
    every other: StandId {
      listed.has(other) == (touches(forest, one, other) and is_open[one] and is_open[other])
    }
  }

  var neighbors = List.filled(is_open.size, List<StandId>())
  for at, (one, other) in forest.borders {
    invariant every a, listed in neighbors {
      every b: StandId {
        listed.has(b)
          == ((forest.borders[..at].has((a, b)) or forest.borders[..at].has((b, a)))
            and is_open[a]
            and is_open[b])
      }
    }

    if is_open[one] and is_open[other] {
      neighbors[one].push(other)
      neighbors[other].push(one)
    }
  }

  neighbors
}

// Whether each stand is a neighbor of one that's listed before it.
spec fn is_connected(neighbors: [List<StandId>], group: [StandId]) -> Bool {
  (every id in group { id < neighbors.size }) and every at in 1..group.size {
    any earlier in 0..at { neighbors[group[earlier]].has(group[at]) }
  }
}

spec fn are_different(group: [StandId]) -> Bool {
  every at, id in group {
    every earlier in 0..at { group[earlier] != id }
  }
}

// Whether each opening has been found whole, or not at all.
spec fn splits_no_opening(neighbors: [List<StandId>], is_found: [Bool]) -> Bool {
  neighbors.size == is_found.size and every one, listed in neighbors {
    every other in listed { other < is_found.size and is_found[one] == is_found[other] }
  }
}

// Returns the whole opening that `start` is in, and marks its stands as found.
fn spread_from(start: StandId, neighbors: [List<StandId>], edit is_found: [Bool]) -> List<StandId> {
  proved require splits_no_opening(neighbors, is_found), start < is_found.size, not is_found[start]
  proved require every one, listed in neighbors {
    every other in listed { neighbors[other].has(one) }
  }

  claim result.size > 0 and result[0] == start
  claim is_connected(neighbors, result) and are_different(result)
  claim every id, found in is_found { found == ((old is_found)[id] or result.has(id)) }
  claim every id in result { not (old is_found)[id] }
  claim splits_no_opening(neighbors, is_found)

  var stands: List<StandId> = [start], next = 0
  is_found[start] = true
  while next < stands.size {
    invariant every done in 0..next {
      every other in neighbors[stands[done]] { is_found[other] }
    }

    current = stands[next]
    for at, neighbor in neighbors[current] {
      invariant is_connected(neighbors, stands) and are_different(stands)
      invariant every id, found in is_found { found == ((old is_found)[id] or stands.has(id)) }

      invariant every done in 0..at { is_found[neighbors[current][done]] }

      if is_found[neighbor] { continue }
      stands.push(neighbor)
      is_found[neighbor] = true
    }

    next += 1
  }

  stands
}

// A connected group is all found, or all still to find.
proof fn on_one_side(neighbors: [List<StandId>], is_found: [Bool], group: [StandId]) {
  require splits_no_opening(neighbors, is_found), is_connected(neighbors, group)
  claim every at in 0..group.size { is_found[group[at]] == is_found[group[0]] }
}

proof fn part_is_no_larger(forest: Forest, part: [StandId], whole: [StandId]) {
  require are_different(part), every id in part { whole.has(id) }
  decreases part.size
  claim area_of(forest, part) <= area_of(forest, whole)

  // Take the last stand out of both.
  if part.last() is some(last) and whole.find(last) is some(at) {
    part_is_no_larger(forest, part[..part.size - 1], whole.without(at))
  }
}
