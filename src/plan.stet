// A schedule that keeps the council's limits. The search only proposes a schedule. Nothing can be
// reported until `approve` has turned it into a Plan.
import ./forest { Barrier, Cuts, Forest, Stand }
import ./openings { Opening, area_of, is_opening, largest_opening }
import ./roads { RoadId, StandId }
import ./units { Area, Decade }

pub type Plan { pub readonly forest: Forest, pub readonly cuts: List<Cuts> }
  claim @cuts.size == @forest.stands.size
  claim every id, stand in @forest.stands { allows_cuts(@forest, stand, @cuts[id]) }
  claim every id, stand in @forest.stands { keeps_sale(stand, @cuts[id]) }
  claim every decade in 0..@forest.council.decades { keeps_openings_small(@forest, @cuts, decade) }
  claim every decade in 0..@forest.council.decades {
    old_forest_units(@forest, @cuts, decade) >= @forest.council.min_old_forest_area.units
  }
  claim leaves_enough_timber(@forest, @cuts)

pub type Breach =
  | cut_not_allowed(stand: StandId, cause: Cause)
  | sold_cut_missing(stand: StandId)
  | opening_too_large(decade: Decade, opening: Opening)
  | too_little_old_forest(decade: Decade, area: Area)
  | too_little_timber_left(timber: Int)

// Why a stand may not have its cuts.
pub type Cause = barrier(Barrier) | too_many_cuts | after_last_decade | too_young

spec fn Cause.is_true_of(self, forest: Forest, stand: Stand, cuts: Cuts) -> Bool {
  council = forest.council
  match self {
    :barrier(barrier) => forest.is_barred_by(stand, barrier)
    :too_many_cuts => cuts.size > council.max_cuts_per_stand
    :after_last_decade => any decade in cuts { decade >= council.decades }
    :too_young => any decade in cuts { stand.age_at(cuts, decade) < council.min_harvest_age }
  }
}

// Whether the schedule really breaks a rule in this way.
pub spec fn Breach.is_true_of(self, forest: Forest, cuts: [Cuts]) -> Bool {
  council = forest.council
  cuts.size == forest.stands.size and match self {
    :cut_not_allowed(id, cause) => id < cuts.size
      and not allows_cuts(forest, forest.stands[id], cuts[id])
      and cause.is_true_of(forest, forest.stands[id], cuts[id])
    :sold_cut_missing(id) => id < cuts.size and not keeps_sale(forest.stands[id], cuts[id])
    :opening_too_large(decade, opening) => decade < council.decades
      and is_opening(forest, cuts, decade, opening.stands)
      and opening.area.units == area_of(forest, opening.stands)
      and opening.area > council.max_opening_area
    :too_little_old_forest(decade, area) => decade < council.decades
      and area.units == old_forest_units(forest, cuts, decade)
      and area < council.min_old_forest_area
    :too_little_timber_left(timber) => keeps_other_limits(forest, cuts)
      and timber == timber_left_in(forest, cuts, council.decades - 1)
      and timber < council.min_timber_left
  }
}

pub spec fn keeps_limits(forest: Forest, cuts: [Cuts]) -> Bool {
  keeps_other_limits(forest, cuts) and leaves_enough_timber(forest, cuts)
}

spec fn leaves_enough_timber(forest: Forest, cuts: [Cuts]) -> Bool {
  cuts.size == forest.stands.size
    and timber_left_in(forest, cuts, forest.council.decades - 1) >= forest.council.min_timber_left
}

// All but the timber left, which is the one limit that a cut may help with.
spec fn keeps_other_limits(forest: Forest, cuts: [Cuts]) -> Bool {
  cuts.size == forest.stands.size
    and (every id, stand in forest.stands { allows_cuts(forest, stand, cuts[id]) })
    and (every id, stand in forest.stands { keeps_sale(stand, cuts[id]) })
    and every decade in 0..forest.council.decades {
      keeps_openings_small(forest, cuts, decade)
        and old_forest_units(forest, cuts, decade) >= forest.council.min_old_forest_area.units
    }
}

spec fn allows_cuts(forest: Forest, stand: Stand, cuts: Cuts) -> Bool {
  cuts.size <= forest.council.max_cuts_per_stand and every decade in cuts {
    forest.may_cut(stand)
      and decade < forest.council.decades
      and stand.age_at(cuts, decade) >= forest.council.min_harvest_age
  }
}

spec fn keeps_sale(stand: Stand, cuts: Cuts) -> Bool { not stand.is_sold or cuts.has(0) }

spec fn keeps_openings_small(forest: Forest, cuts: [Cuts], decade: Decade) -> Bool {
  every group: List<StandId> {
    if is_opening(forest, cuts, decade, group) {
      area_of(forest, group) <= forest.council.max_opening_area.units
    }
  }
}

spec fn old_forest_units(forest: Forest, cuts: [Cuts], decade: Decade) -> Int {
  require cuts.size == forest.stands.size

  range_list(0, cuts.size).sum(id => {
    stand = forest.stands[id]
    if forest.council.is_old(stand, cuts[id], decade) { stand.area.units } else { 0 }
  })
}

fn old_forest_area(forest: Forest, cuts: [Cuts], decade: Decade) -> Area {
  require cuts.size == forest.stands.size
  claim result.units == old_forest_units(forest, cuts, decade)

  var total: Area = 0
  for id, stand in forest.stands {
    if forest.council.is_old(stand, cuts[id], decade) { total += stand.area }
  }

  total
}

// What cutting every stand would give at the start of the next decade.
spec fn timber_left_in(forest: Forest, cuts: [Cuts], decade: Decade) -> Int {
  require cuts.size == forest.stands.size

  range_list(0, cuts.size).sum(id => forest.stands[id].timber_at(cuts[id], decade + 1))
}

fn total_timber_left(forest: Forest, cuts: [Cuts], decade: Decade) -> Int {
  require cuts.size == forest.stands.size
  claim result == timber_left_in(forest, cuts, decade)

  var total = 0
  for id, stand in forest.stands { total += stand.timber_at(cuts[id], decade + 1) }
  total
}

fn cause_against(forest: Forest, id: StandId, cuts: Cuts) -> Cause? {
  require id < forest.stands.size
  claim (result is none) == allows_cuts(forest, forest.stands[id], cuts)
  claim if result is some(cause) { cause.is_true_of(forest, forest.stands[id], cuts) }

  council = forest.council
  if cuts.is_empty() { return none }
  if forest.barrier(id) is some(barrier) { return :barrier(barrier) }
  if cuts.size > council.max_cuts_per_stand { return :too_many_cuts }
  for decade in cuts {
    if decade >= council.decades { return :after_last_decade }
    if not council.is_mature(forest.stands[id], cuts, decade) { return :too_young }
  }

  none
}

// Fails with the first rule that the schedule breaks.
pub fn approve(forest: Forest, cuts: [Cuts]) -> Plan {
  require cuts.size == forest.stands.size
  claim if succeeds { identical(result.forest, forest) and result.cuts == cuts }
  claim succeeds == keeps_limits(forest, cuts)
  claim if fails Breach(breach) { breach.is_true_of(forest, cuts) }

  council = forest.council
  for id, stand in forest.stands {
    if stand.is_sold and not cuts[id].has(0) { fail Breach.sold_cut_missing(id) }
    if cause_against(forest, id, cuts[id]) is some(cause) { fail Breach.cut_not_allowed(id, cause) }
  }

  for decade in 0..council.decades {
    opening = largest_opening(forest, cuts, decade)
    if opening.area > council.max_opening_area { fail Breach.opening_too_large(decade, opening) }

    old_area = old_forest_area(forest, cuts, decade)
    if old_area < council.min_old_forest_area {
      fail Breach.too_little_old_forest(decade, old_area)
    }
  }

  timber_left = total_timber_left(forest, cuts, council.decades - 1)
  if timber_left < council.min_timber_left { fail Breach.too_little_timber_left(timber_left) }

  Plan { forest, cuts }
}

// The plan that makes the sold cuts and no others. It fails if even that breaks a limit.
pub fn only_sold(forest: Forest) -> Plan {
  claim succeeds == keeps_limits(forest, sold_cuts(forest))
  claim if succeeds { identical(result.forest, forest) }
  claim if fails Breach(breach) { breach.is_true_of(forest, sold_cuts(forest)) }

  // The department is never refused a plan that it could have had, except over the timber left.
  // Where a growth table falls with age, a cut might have raised that.
  claim if fails Breach(breach) and breach is not :too_little_timber_left(_) {
    every cuts: List<Cuts> { not keeps_limits(forest, cuts) }
  }

  prove every cuts: List<Cuts> {
    if keeps_limits(forest, cuts) { keeps_other_limits(forest, sold_cuts(forest)) }
  } by {
    cutting_never_helps(forest, cuts, sold_cuts(forest))
  }

  approve(forest, sold_cuts(forest))
}

pub fn sold_cuts(forest: Forest) -> List<Cuts> {
  claim are_just_sold_cuts(forest, result)

  forest.stands.map(stand => stand.sold_cuts())
}

spec fn are_just_sold_cuts(forest: Forest, cuts: [Cuts]) -> Bool {
  cuts.size == forest.stands.size and every id, stand in forest.stands {
    if stand.is_sold { cuts[id] == [0] } else { cuts[id].is_empty() }
  }
}

// A cut only makes a stand younger, so it can't close an opening or add to the old forest.
proof fn cutting_never_helps(forest: Forest, cuts: [Cuts], sold: [Cuts]) {
  require keeps_limits(forest, cuts), are_just_sold_cuts(forest, sold)
  claim keeps_other_limits(forest, sold)

  prove every decade in 0..forest.council.decades {
    old_forest_units(forest, cuts, decade) <= old_forest_units(forest, sold, decade)
  }

  prove every decade in 0..forest.council.decades {
    every group: List<StandId> {
      if is_opening(forest, sold, decade, group) { is_opening(forest, cuts, decade, group) }
    }
  }
}

pub fn Plan.old_forest(self, decade: Decade) -> Area {
  claim result.units == old_forest_units(@forest, @cuts, decade)
  claim if decade < @forest.council.decades { result >= @forest.council.min_old_forest_area }

  old_forest_area(@forest, @cuts, decade)
}

pub fn Plan.open_ground(self, decade: Decade) -> Area {
  claim result.units == range_list(0, @cuts.size).sum(id => {
    stand = @forest.stands[id]
    if @forest.council.is_open(stand, @cuts[id], decade) { stand.area.units } else { 0 }
  })

  var total: Area = 0
  for id, stand in @forest.stands {
    if @forest.council.is_open(stand, @cuts[id], decade) { total += stand.area }
  }

  total
}

pub fn Plan.stands_cut_in(self, decade: Decade) -> List<StandId> {
  claim result == range_list(0, @cuts.size).filter(id => @cuts[id].has(decade))
  claim every id, cuts in @cuts { result.has(id) == cuts.has(decade) }

  // No crew is ever sent to a protected stand.
  claim every id in result { id < @cuts.size and not @forest.stands[id].is_protected }

  var stands = List<StandId>()
  for id, cuts in @cuts {
    if cuts.has(decade) { stands.push(id) }
  }

  stands
}

pub fn Plan.timber(self, decade: Decade) -> Int {
  // Each stand that's cut in the decade is counted once, at its age when the decade starts.
  claim result == range_list(0, @cuts.size).sum(id => {
    stand = @forest.stands[id]
    if @cuts[id].has(decade) {
      stand.growth.timber(stand.area, stand.age_at(@cuts[id], decade))
    } else {
      0
    }
  })

  @stands_cut_in(decade).sum(id => @timber_from(id, decade))
}

// What the stand's cut in the decade gives.
pub fn Plan.timber_from(self, stand: StandId, decade: Decade) -> Int {
  require stand < @cuts.size

  @forest.stands[stand].timber_at(@cuts[stand], decade)
}

pub fn Plan.timber_left(self, decade: Decade) -> Int {
  claim result == timber_left_in(@forest, @cuts, decade)
  claim if decade == @forest.council.decades - 1 { result >= @forest.council.min_timber_left }

  total_timber_left(@forest, @cuts, decade)
}

pub fn Plan.road_to(self, stand: StandId) -> RoadId {
  require stand < @cuts.size, not @cuts[stand].is_empty()

  @forest.stands[stand].road else panic("a stand that's cut has a road")
}
