// Finds the openings in a decade: touching stands that haven't regrown count as one.
import graph
import ./forest { Cut, Forest }
import ./roads { StandId }
import ./units { Area, Decade }

pub data Opening { stands: List<StandId>, area: Area }

pub spec fn touches(forest: Forest, one: StandId, other: StandId) -> Bool {
  forest.borders.has((one, other)) or forest.borders.has((other, one))
}

// Whether these stands are an opening, or part of one. They're all open and all different, and each
// touches one that's listed before it.
pub spec fn is_opening(forest: Forest, cuts: [Cut], decade: Decade, group: [StandId]) -> Bool {
  cuts.size == forest.stands.size and every at, id in group {
    id < forest.stands.size
      and forest.council.is_open(forest.stands[id], cuts[id], decade)
      and (every earlier in 0..at { group[earlier] != id })
      and (at == 0 or any earlier in 0..at { touches(forest, group[earlier], id) })
  }
}

// In hundredths, like an Area's units.
pub spec fn area_of(forest: Forest, group: [StandId]) -> Int {
  group.sum(id => if id < forest.stands.size { forest.stands[id].area.units } else { 0 })
}

// If nothing is open, the result has no stands and no area.
pub fn largest_opening(forest: Forest, cuts: [Cut], decade: Decade) -> Opening {
  require cuts.size == forest.stands.size
  claim every group: List<StandId> {
    if is_opening(forest, cuts, decade, group) { area_of(forest, group) <= result.area.units }
  }

  open_areas = List.filled_by(cuts.size, id => open_area(forest, id, cuts[id], decade))
  labels = label_openings(forest.borders, open_areas)
  totals = totals_by_label(labels, open_areas)
  prove every group: List<StandId> {
    if is_opening(forest, cuts, decade, group) and group.size > 0 {
      area_of(forest, group) <= totals[labels[group[0]]]
    }
  } by {
    fits_in_its_label(forest, cuts, decade, group, labels, open_areas)
  }

  largest = totals.find_max_by(total => total) else return Opening { stands: [], area: 0 }
  var stands = List<StandId>()
  for id, label in labels {
    if label == largest and open_areas[id] > 0 { stands.push(id) }
  }

  Opening { stands, area: Area.units(totals[largest]) }
}

// The stand's area in hundredths if it's open, and otherwise 0.
fn open_area(forest: Forest, id: StandId, cut: Cut, decade: Decade) -> Int {
  require id < forest.stands.size

  stand = forest.stands[id]
  if forest.council.is_open(stand, cut, decade) { stand.area.units } else { 0 }
}

fn joins_open_neighbors(borders: [(StandId, StandId)], open_areas: [Int], labels: [Size]) -> Bool {
  labels.size == open_areas.size
    and (labels.all(label => label < labels.size))
    and every _, (one, other) in borders {
      one < labels.size
        and other < labels.size
        and (open_areas[one] == 0 or open_areas[other] == 0 or labels[one] == labels[other])
    }
}

// Gives each stand a number that it shares with the rest of its opening.
fn label_openings(borders: [(StandId, StandId)], open_areas: [Int]) -> List<Size> {
  claim joins_open_neighbors(borders, open_areas, result)

  var open_borders = List<(Int, Int)>()
  for (one, other) in borders {
    if open_areas[one] > 0 and open_areas[other] > 0 { open_borders.push((one, other)) }
  }

  open_ground = graph.Graph.from_edges(open_areas.size, open_borders)
    else panic("borders join the forest's stands")
  labels = open_ground.connected_components().labels.map(label => Size(label))

  // The library's components aren't proved, so what the claims need of them is tested here.
  if not joins_open_neighbors(borders, open_areas, labels) { panic("an opening was split in two") }
  labels
}

spec fn label_total(labels: [Size], areas: [Int], label: Int, count: Int) -> Int {
  require count <= labels.size, count <= areas.size

  range_list(0, count).sum(id => if labels[id] == label { areas[id] } else { 0 })
}

fn totals_by_label(labels: [Size], areas: [Int]) -> List<Int> {
  require labels.size == areas.size
  claim result.size == labels.size
  claim every label, total in result { total == label_total(labels, areas, label, labels.size) }

  var totals = List.filled(labels.size, 0)
  for id, own_label in labels {
    invariant every label, total in totals { total == label_total(labels, areas, label, id) }

    totals[own_label] += areas[id]
  }

  totals
}

// An opening's stands all have one label, so its area is part of that label's total.
proof fn fits_in_its_label(
  forest: Forest,
  cuts: [Cut],
  decade: Decade,
  group: [StandId],
  labels: [Size],
  areas: [Int],
) {
  require is_opening(forest, cuts, decade, group), group.size > 0, areas.size == cuts.size
  require every id, area in areas { area == open_area(forest, id, cuts[id], decade) }
  require joins_open_neighbors(forest.borders, areas, labels)
  claim area_of(forest, group) <= label_total(labels, areas, labels[group[0]], labels.size)

  prove every at in 0..group.size { labels[group[at]] == labels[group[0]] }

  part_of_total(group, labels, areas, labels[group[0]])
  prove area_of(forest, group) == group.sum(id => areas[id])
}

proof fn part_of_total(group: [StandId], labels: [Size], areas: [Int], label: Int) {
  require labels.size == areas.size, every area in areas { area >= 0 }
  require every id in group { id < labels.size and labels[id] == label }
  require every at, id in group {
    every earlier in 0..at { group[earlier] != id }
  }

  decreases group.size
  claim group.sum(id => areas[id]) <= label_total(labels, areas, label, labels.size)

  // Take the last stand out of the group, and its area out of the total.
  if group.last() is some(last) {
    rest = group[..group.size - 1]
    cleared = areas.with_item_at(last, 0)
    part_of_total(rest, labels, cleared, label)
    sum_same(rest, id => areas[id], id => cleared[id])
    sum_differs_at(
      range_list(0, labels.size),
      last,
      id => if labels[id] == label { areas[id] } else { 0 },
      id => if labels[id] == label { cleared[id] } else { 0 },
    )
  }
}
