// How charges.stet works out the charge for a road. It's the road's cost times the fourth root of
// its stands, so they drift toward its busier decades.
//
// A long road may be listed in thousands of sections, too many to charge at each move. So sections
// are joined into stretches, and any way out has only a few of those. A stand that uses part of a
// stretch counts as that part's fourth power. Alone, it then pays just what its sections cost.
import ./draft { Change }
import ./forest { Forest }
import ./roads { Network, Road, RoadId, StandId }

// A line of up to this many sections has a stretch for each.
const stretches_per_line = 16

// A section starts a stretch if it costs over this many times as much as those before it together.
// Their stands would otherwise weigh next to nothing.
const dear_section = 16

// A stand that uses a whole stretch weighs this much. Whole numbers add up without drifting.
const full_weight = 4_294_967_296.0

// One stand's use of one stretch.
data Leg { stretch: Size, weight: Int }

pub type Stretches {
  costs: List<Int>,       // For each stretch.
  ways: List<List<Leg>>,  // For each stand, from the highway inward. Free stretches are left out.
}

pub fn Stretches.new(forest: Forest, cost: fn(Road) -> Int) -> Stretches {
  roads = forest.network.roads
  (costs, places) = join_sections(forest.network, roads.map(cost))
  var ways = List<List<Leg>>()
  for id, place in places {
    Place { stretch, reach } = place
    var way = if roads[id].joins is some(next) { copy ways[next] } else { List<Leg>() }
    if way.last()?.stretch == stretch { _ = way.pop() }
    if costs[stretch] > 0 {
      way.push(Leg { stretch, weight: weight_of(reach, costs[stretch]) })
    }

    ways.push(way)
  }

  Stretches {
    costs,
    ways: forest.stands.map(stand => if stand.road is some(road) { ways[road] } else { [] }),
  }
}

fn weight_of(reach: Int, cost: Int) -> Int {
  (full_weight * (F64(reach) / F64(cost)).powi(4)).ceil().to_int() else panic("it's a share")
}

// A road's stretch, and what that costs from its start to the end of the road.
data Place { stretch: Size = 0, reach: Int = 0 }

// Returns each stretch's cost, and each road's place.
fn join_sections(network: Network, road_costs: [Int]) -> (List<Int>, List<Place>) {
  branches = main_branches(network)
  var costs = List<Int>(), places = List.filled(road_costs.size, Place {})
  for first, road in network.roads {
    if road.joins is some(next) and branches[next] == first { continue }

    var line: List<RoadId> = [first]
    while branches[line[line.size - 1]] is some(branch) { line.push(branch) }
    for run in line.chunks(line.size.ceil_div(stretches_per_line)) {
      for at, id in run {
        if at == 0 or road_costs[id] > dear_section * costs[costs.size - 1] { costs.push(0) }
        stretch = costs.size - 1
        costs[stretch] += road_costs[id]
        places[id] = Place { stretch, reach: costs[stretch] }
      }
    }
  }

  (costs, places)
}

// For each road, the one joining it that leads to the most roads. A line follows these. Any other
// branch leads to under half as many, so a way out changes lines only a few times.
fn main_branches(network: Network) -> List<RoadId?> {
  var branches: List<RoadId?> = List.filled(network.roads.size, none)
  var served = List.filled(network.roads.size, 1)
  for id, road in reverse network.roads {
    next = road.joins else continue
    served[next] += served[id]
    if branches[next] is some(branch) and served[branch] > served[id] { continue }
    branches[next] = id
  }

  branches
}

// The weight of the stands on each stretch.
pub type Load { weights: List<Int> }

pub fn Stretches.no_load(self) -> Load { Load { weights: List.filled(@costs.size, 0) } }

pub fn Stretches.add(self, edit load: Load, stand: StandId, cuts: Int) {
  for leg in @ways[stand] { load.weights[leg.stretch] += cuts * leg.weight }
}

// How much the move would add to the charge for the load, where `cuts` counts those that a change
// adds.
pub fn Stretches.added_charge(self, load: Load, move: [Change], cuts: fn(Change) -> Int) -> F64 {
  var charge = 0.0
  for at, change in move {
    added = cuts(change)
    if added == 0 { continue }
    for step, leg in @ways[change.stand] {
      // A stretch is as many steps from the highway on one way as on any other.
      var weight = load.weights[leg.stretch]
      for earlier in move[..at] {
        if @ways[earlier.stand].get(step) is some(other) and other.stretch == leg.stretch {
          weight += cuts(earlier) * other.weight
        }
      }

      charge += F64(@costs[leg.stretch]) * (share(weight + added * leg.weight) - share(weight))
    }
  }

  charge
}

// The share of its cost that a stretch is charged.
fn share(weight: Int) -> F64 { (F64(weight) / full_weight).sqrt().sqrt() }
