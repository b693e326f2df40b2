// A forest and its council's limits, and how a stand ages before and after its cuts.
import json { Json }
import ./growth { GrowthTable }
import ./roads { Network, Road, RoadId, StandId }
import ./units {
  AreaLimit, CutLimit, Decade, DecadeCount, DecadeStart, Percent, StandArea, TimberGoal, Volume,
  Years, years_per_decade,
}

pub data Council {
  decades: DecadeCount,
  max_opening_area: AreaLimit,
  regrowth_years: Years,
  old_forest_age: Years,
  min_old_forest_area: AreaLimit,
  min_harvest_age: Years,
  timber_goal: TimberGoal?,  // For each decade. Without one, a plan seeks the highest steady flow.
  timber_tolerance_percent: Percent = 2,
  max_cuts_per_stand: CutLimit = 1,
  min_timber_left: Volume = 0,  // After the last decade.
}
  where regrowth_years >= 1, "regrowth_years must be at least 1",
    old_forest_age >= regrowth_years, "old_forest_age must be at least regrowth_years"

pub Council is Json

// How far a decade's timber may be from its target, and still count as meeting it.
pub fn Council.tolerance(self, target: Int) -> Int {
  target.mul_div(@timber_tolerance_percent, 100, :down) else panic("a share is at most the whole")
}

pub fn Council.is_near(self, timber: Int, target: Int) -> Bool {
  claim if target >= 0 {
    result == ((timber - target).abs() * 100 <= target * @timber_tolerance_percent)
  }

  (timber - target).abs() <= @tolerance(target)
}

pub data Stand {
  name: Text,
  area: StandArea,
  age: Years,  // At the start of the plan.
  growth: Frozen<GrowthTable>,
  road: RoadId?,
  is_protected: Bool,
  is_sold: Bool = false,  // Its buyer will cut it in the first decade.
}

pub data Forest {
  council: Council,
  stands: List<Stand>,
  borders: List<(StandId, StandId)>,  // The pairs that touch, in either order.
  network: Network,
}
  where every border in borders { border.0 < stands.size and border.1 < stands.size },
    every stand in stands {
      if stand.road is some(road) { road < network.roads.size }
    },
    every road in network.roads {
      every crossed in road.crosses { crossed < stands.size }
    }

// The decades in which a stand is cut, earliest first, or none if it's left standing. A schedule is
// a list with one of these for each stand.
pub type Cuts = List<Decade>
  where every at, cut in it {
    every earlier in 0..at { it[earlier] < cut }
  }

// The cuts that every plan has to make.
pub fn Stand.sold_cuts(self) -> Cuts {
  if @is_sold { [0] } else { [] }
}

// The stand's age as a decade starts. A crew may come as late as the last day of its decade, so
// regrowth is counted from then.
pub fn Stand.age_at(self, cuts: Cuts, start: DecadeStart) -> Size {
  if cuts.last_where(cut => cut < start) is some(latest) {
    (start - latest - 1) * years_per_decade
  } else {
    @age + start * years_per_decade
  }
}

// The youngest that the stand can be at any time in the decade.
pub fn Stand.age_in(self, cuts: Cuts, decade: Decade) -> Size {
  if cuts.has(decade) { 0 } else { @age_at(cuts, decade) }
}

// The timber that the stand holds as a decade starts, which is what a cut in that decade gives.
pub fn Stand.timber_at(self, cuts: Cuts, start: DecadeStart) -> Int {
  @growth.timber(@area, @age_at(cuts, start))
}

pub fn Council.is_open(self, stand: Stand, cuts: Cuts, decade: Decade) -> Bool {
  stand.age_in(cuts, decade) < @regrowth_years
}

pub fn Council.is_old(self, stand: Stand, cuts: Cuts, decade: Decade) -> Bool {
  stand.age_in(cuts, decade) >= @old_forest_age
}

pub fn Council.is_mature(self, stand: Stand, cuts: Cuts, decade: Decade) -> Bool {
  stand.age_at(cuts, decade) >= @min_harvest_age
}

// The first decade after these cuts in which the stand is old enough and has any timber.
pub fn Council.first_harvest(self, stand: Stand, cuts: Cuts) -> Decade? {
  for decade in 0..@decades {
    if cuts.last() is some(latest) and decade <= latest { continue }
    if @is_mature(stand, cuts, decade) and stand.timber_at(cuts, decade) > 0 { return decade }
  }

  none
}

// Planning by decades hides nothing from someone who walks the forest. Whichever year a stand was
// last cut in, ground that hasn't regrown is counted as open, and what's counted as old really is.
pub proof fn holds_in_every_year(
  council: Council,
  stand: Stand,
  cuts: Cuts,
  cut_year: Int,
  year: Int,
) {
  require 0 <= cut_year <= year < 1_000, cuts.has(cut_year / 10)

  spec true_age = year - cut_year
  claim if true_age < council.regrowth_years { council.is_open(stand, cuts, year / 10) }
  claim if council.is_old(stand, cuts, year / 10) { true_age >= council.old_forest_age }

  // Nor can the crew for a later cut come before the stand has regrown to harvest age.
  claim if cut_year / 10 < year / 10 and council.is_mature(stand, cuts, year / 10) {
    true_age >= council.min_harvest_age
  }
}

// The same holds until a stand is first cut, if it ever is.
pub proof fn holds_for_uncut_stands(council: Council, stand: Stand, cuts: Cuts, year: Int) {
  require 0 <= year < 1_000, every cut in cuts { cut >= year / 10 }

  spec true_age = stand.age + year
  claim if true_age < council.regrowth_years { council.is_open(stand, cuts, year / 10) }
  claim if council.is_old(stand, cuts, year / 10) { true_age >= council.old_forest_age }
  claim if council.is_mature(stand, cuts, year / 10) { true_age >= council.min_harvest_age }
}

// Nor is the count any stricter than it has to be. Each age is one that the stand really has in the
// decade, if it's cut as late as it may be. A refusal could be false without this.
pub proof fn is_no_stricter(council: Council, stand: Stand, cuts: Cuts, decade: Decade) {
  spec at_start = true_age_at(stand, cuts, decade)
  spec youngest = if cuts.has(decade) { 0 } else { at_start }
  claim council.is_open(stand, cuts, decade) == (youngest < council.regrowth_years)
  claim council.is_old(stand, cuts, decade) == (youngest >= council.old_forest_age)
  claim council.is_mature(stand, cuts, decade) == (at_start >= council.min_harvest_age)

  ages_by_decade(stand, cuts, decade)
}

// A stand's age after this many decades, if each crew comes on the last day of its decade.
spec fn true_age_at(stand: Stand, cuts: Cuts, start: Int) -> Int {
  if start <= 0 { return stand.age }
  if any cut in cuts { cut == start - 1 } { 0 } else { true_age_at(stand, cuts, start - 1) + 10 }
}

// Timber goes by that age, both for a cut and for what's left.
pub proof fn ages_by_decade(stand: Stand, cuts: Cuts, start: DecadeStart) {
  decreases start
  claim stand.age_at(cuts, start) == true_age_at(stand, cuts, start)
  claim stand.timber_at(cuts, start) == stand.growth.timber(stand.area, stand.age_at(cuts, start))

  if start > 0 { ages_by_decade(stand, cuts, start - 1) }
}

// Why a stand can't be cut in any decade.
pub type Barrier = protected | no_road | barred_road(road: RoadId, crossed: StandId)

// Whether building this road would disturb a protected stand.
pub spec fn Forest.disturbs_protected(self, road: Road) -> Bool {
  road.status is :proposed
    and any crossed in road.crosses { crossed < @stands.size and @stands[crossed].is_protected }
}

pub spec fn Forest.may_cut(self, stand: Stand) -> Bool {
  start = stand.road else return false
  not stand.is_protected and every id, road in @network.roads {
    if @network.leads_over(start, id) { not @disturbs_protected(road) }
  }
}

pub spec fn Forest.is_barred_by(self, stand: Stand, barrier: Barrier) -> Bool {
  match barrier {
    :protected => stand.is_protected
    :no_road => stand.road is none
    :barred_road(id, crossed) => stand.road is some(start)
      and @network.leads_over(start, id)
      and @network.roads.get(id) is some(road)
      and road.status is :proposed
      and road.crosses.has(crossed)
      and @stands[crossed].is_protected
  }
}

pub fn Forest.barrier(self, id: StandId) -> Barrier? {
  require id < @stands.size
  claim (result is none) == @may_cut(@stands[id])
  claim if result is some(barrier) { @is_barred_by(@stands[id], barrier) }

  if @stands[id].is_protected { return :protected }
  start = @stands[id].road else return :no_road
  for road_id in @network.route(start) {
    road = @network.roads[road_id]
    if road.status is :existing { continue }
    if road.crosses.first_where(crossed => @stands[crossed].is_protected) is some(crossed) {
      return :barred_road(road_id, crossed)
    }
  }

  none
}
