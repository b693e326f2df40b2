// A schedule that's being improved. It takes a move only if the limits still hold, and looks at
// just the ground that the move affects. plan.stet checks the finished schedule without any of this
// code.
import ./decade_set { DecadeSet, no_decades }
import ./forest { Cuts, Forest }
import ./obstacles { obstacle }
import ./plan { Plan }
import ./roads { RoadId, StandId }
import ./units { Area, Decade, Years, years_per_decade }
import ./yields { Yields }

// The decades in which a stand is cut, before and after a move.
pub data Change { stand: StandId, from: DecadeSet, to: DecadeSet }

fn Change.undone(self) -> Change { Change { stand: @stand, from: @to, to: @from } }

pub fn Change.added(self) -> DecadeSet { @to.difference(@from) }

pub fn Change.dropped(self) -> DecadeSet { @from.difference(@to) }

// Each of these is negative if the stand loses cuts.
pub fn Change.cuts_added(self) -> Int { @to.size() - @from.size() }

pub fn Change.cuts_added_in(self, decade: Decade) -> Int {
  Int(@to.has(decade)) - Int(@from.has(decade))
}

// The decades that gain or lose a cut, and those whose cut then comes at another age.
fn Change.decades(self) -> DecadeSet {
  moved = @added().union(@dropped())
  moved.union(@to.next_after_each(moved))
}

// Visits each decade whose cuts the move changes, once.
pub fn each_decade(move: [Change], visit: fn(Decade)) {
  var decades = no_decades
  for change in move { decades = decades.union(change.decades()) }
  for decade in copy decades { visit(decade) }
}

// Puts a draft's cuts in the form that plan.stet checks.
pub fn as_schedule(cuts: [DecadeSet]) -> List<Cuts> { cuts.map(decades => (copy decades).list()) }

pub type Draft {
  pub readonly forest: Forest,
  pub readonly cuts: List<DecadeSet>,

  // For each stand, the cuts that no move may take away.
  pub readonly sold: List<DecadeSet>,

  // For each stand, the first decade in which the search could add a cut, if there is one.
  pub readonly earliest: List<Decade?>,

  // The stands that have such a decade.
  pub readonly available: List<StandId>,

  // The totals for each decade.
  pub readonly timber: List<Int>,
  old_forest: List<Area>,
  open_ground: List<Area>,

  // After the last decade.
  timber_left: Int,

  // For each stand, the decades in which it's open ground.
  open_in: List<DecadeSet>,
  yields: Frozen<Yields>,
  pub readonly neighbors: List<List<StandId>>,

  // Scratch space for measuring an opening, which is left empty and unmarked.
  opening: List<StandId> = [],
  is_in_opening: List<Bool>,
}

pub fn Draft.new(plan: Plan) -> Draft {
  forest = plan.forest
  decades = forest.council.decades
  earliest = List.filled_by(forest.stands.size, id => earliest_cut(forest, id))
  cuts = plan.cuts.map(listed => DecadeSet.of(listed))
  var available = List<StandId>()
  for id, first in earliest {
    if first is not none { available.push(id) }
  }

  var neighbors = List.filled(forest.stands.size, List<StandId>())
  for (one, other) in forest.borders {
    neighbors[one].push(other)
    neighbors[other].push(one)
  }

  Draft {
    forest,
    cuts,
    sold: forest.stands.map(stand => DecadeSet.of(stand.sold_cuts())),
    earliest,
    available,
    timber: List.filled_by(decades, decade => plan.timber(decade)),
    old_forest: List.filled_by(decades, decade => plan.old_forest(decade)),
    open_ground: List.filled_by(decades, decade => plan.open_ground(decade)),
    timber_left: plan.timber_left(decades - 1),
    open_in: List.filled_by(
      cuts.size,
      id => younger_than(forest.council.regrowth_years, forest, id, cuts[id]),
    ),
    yields: Frozen.of(Yields.new(forest)),
    neighbors,
    is_in_opening: List.filled(forest.stands.size, false),
  }
}

fn earliest_cut(forest: Forest, id: StandId) -> Decade? {
  stand = forest.stands[id]

  // A sold stand's cut has been approved, so it has no obstacle to another but the council's count.
  may_add = if stand.is_sold {
    forest.council.max_cuts_per_stand > 1
  } else {
    obstacle(forest, id) is none
  }

  if may_add { forest.council.first_harvest(stand, stand.sold_cuts()) } else { none }
}

// The decades in which a stand with these cuts is, at some time, below the age.
fn younger_than(age: Years, forest: Forest, stand: StandId, cuts: DecadeSet) -> DecadeSet {
  end = forest.council.decades
  to_grow = max(age - forest.stands[stand].age, 0).ceil_div(years_per_decade)
  to_regrow = age.ceil_div(years_per_decade)
  var decades = DecadeSet.span(0, min(to_grow, end))
  for cut in cuts {
    decades = decades.union(DecadeSet.span(cut, min(cut + 1 + to_regrow, end)))
  }

  decades
}

// The timber that a stand with these cuts gives in the decade.
fn Draft.yield_of(self, stand: StandId, cuts: DecadeSet, decade: Decade) -> Int {
  if cuts.has(decade) { @yields.at(stand, cuts, decade) } else { 0 }
}

fn Draft.added_timber(self, change: Change, decade: Decade) -> Int {
  @yield_of(change.stand, change.to, decade) - @yield_of(change.stand, change.from, decade)
}

pub fn Draft.best_yield(self, stand: StandId) -> Int {
  var best = 0
  for decade in 0..@forest.council.decades {
    best = max(best, @yields.at(stand, @sold[stand], decade))
  }

  best
}

pub fn Draft.road_to(self, stand: StandId) -> RoadId {
  @forest.stands[stand].road else panic("an available stand has a road")
}

// Whether the stand itself allows this, whatever becomes of the others. Ground is never cleared for
// no timber, unless it's sold.
pub fn Draft.allows(self, stand: StandId, cuts: DecadeSet) -> Bool {
  if cuts.size() > @forest.council.max_cuts_per_stand { return false }
  if not @sold[stand].difference(cuts).is_empty() { return false }

  chosen = cuts.difference(@sold[stand])
  var ready: Int = @earliest[stand] else return chosen.is_empty()
  for cut in chosen {
    if cut < ready or @yields.at(stand, cuts, cut) == 0 { return false }
    ready = cut + @rotation()
  }

  true
}

// The fewest decades from one cut of a stand to its next.
pub fn Draft.rotation(self) -> Int {
  1 + @forest.council.min_harvest_age.ceil_div(years_per_decade)
}

// The timber that the decade would have if the move were made.
pub fn Draft.timber_after(self, move: [Change], decade: Decade) -> Int {
  @timber[decade] + move.sum(change => @added_timber(change, decade))
}

// The move that makes all of the draft's cuts in a forest that has none.
pub fn Draft.as_move(self) -> List<Change> {
  List.filled_by(@cuts.size, stand => Change { stand, from: no_decades, to: @cuts[stand] })
}

// A limit that a move would break. If it would break several, the first of these is named.
pub type Limit = old_forest | opening | timber_left

// Makes all of the changes, which are to different stands, or else returns the limit that's in the
// way and makes none.
pub fn Draft.try_move(edit self, move: [Change]) -> Limit? {
  for change in move { @apply(change) }
  broken = try @broken_limit(move)
  @undo(move)
  broken
}

// Returns the limit that's in the way of a move, if any, without making the move.
pub fn Draft.limit_against(edit self, move: [Change]) -> Limit? {
  if @try_move(move) is some(broken) { return broken }
  @undo(move)
  none
}

// Changes to another schedule, which has to keep the limits.
pub fn Draft.adopt(edit self, cuts: [DecadeSet]) {
  var move = List<Change>()
  for stand, to in cuts {
    if to != @cuts[stand] { move.push(Change { stand, from: @cuts[stand], to }) }
  }

  if @try_move(move) is not none { panic("the search broke one of the council's limits") }
}

// Drops every cut that isn't sold.
pub fn Draft.clear(edit self) { @adopt(@sold) }

// Drops the stands' cuts, unless they're sold, and allows them no others. If that leaves too little
// timber, it clears the whole draft.
pub fn Draft.withhold(edit self, stands: [StandId]) {
  for stand in stands {
    @apply(Change { stand, from: @cuts[stand], to: @sold[stand] })
    @earliest[stand] = none
  }

  @available = @available.filter(stand => @earliest[stand] is not none)

  // Where a growth table falls with age, the other cuts may have relied on the regrowth from these.
  // The sold cuts alone leave enough, or the forest would have had no plan.
  if @timber_left < @forest.council.min_timber_left { @clear() }
}

// Withholds the stands that a limit keeps from being cut, even with nothing else cut but the sold
// stands. Other cuts would leave them no more room.
pub fn Draft.withhold_hopeless(edit self) {
  require @cuts == @sold

  may_gain_timber = @forest.stands.any(stand => stand.growth.ever_falls())
  var hopeless = List<StandId>()
  for stand in copy @available {
    if not @has_room_for(stand, may_gain_timber) { hopeless.push(stand) }
  }

  @withhold(hopeless)
}

// Where a growth table falls with age, other cuts may add to the timber left, so that limit is no
// bar.
fn Draft.has_room_for(edit self, stand: StandId, may_gain_timber: Bool) -> Bool {
  from = @cuts[stand]
  for decade in 0..@forest.council.decades {
    to = from.adding(decade)
    if to == from or not @allows(stand, to) { continue }
    limit = @limit_against([Change { stand, from, to }]) else return true
    if limit is :timber_left and may_gain_timber { return true }
  }

  false
}

fn Draft.undo(edit self, move: [Change]) {
  for change in move { @apply(change.undone()) }
}

fn Draft.apply(edit self, change: Change) {
  require @cuts[change.stand] == change.from

  Change { stand, from, to } = change
  council = @forest.council
  @cuts[stand] = to
  for decade in from.union(to) { @timber[decade] += @added_timber(change, decade) }
  @timber_left += @yields.at(stand, to, council.decades) - @yields.at(stand, from, council.decades)

  area = @forest.stands[stand].area
  was_young = younger_than(council.old_forest_age, @forest, stand, from)
  is_young = younger_than(council.old_forest_age, @forest, stand, to)
  for decade in is_young.difference(was_young) { @old_forest[decade] -= area }
  for decade in was_young.difference(is_young) { @old_forest[decade] += area }

  was_open = @open_in[stand]
  is_open = younger_than(council.regrowth_years, @forest, stand, to)
  for decade in is_open.difference(was_open) { @open_ground[decade] += area }
  for decade in was_open.difference(is_open) { @open_ground[decade] -= area }
  @open_in[stand] = is_open
}

fn Draft.broken_limit(edit self, move: [Change]) -> Limit? {
  if @old_forest.any(area => area < @forest.council.min_old_forest_area) { return :old_forest }

  // An opening can only have grown around ground that wasn't open before.
  for change in move {
    was_open = younger_than(@forest.council.regrowth_years, @forest, change.stand, change.from)
    for decade in @open_in[change.stand].difference(was_open) {
      if not @opening_fits(change.stand, decade) { return :opening }
    }
  }

  if @timber_left < @forest.council.min_timber_left { :timber_left } else { none }
}

// Spreads out from an open stand, and stops as soon as it has found too much open ground.
fn Draft.opening_fits(edit self, start: StandId, decade: Decade) -> Bool {
  limit = @forest.council.max_opening_area

  // Without this, a limit that's too high to matter would have each move cross the whole forest.
  if @open_ground[decade] <= limit { return true }

  var area: Area = @forest.stands[start].area, next = 0
  @opening.push(start)
  @is_in_opening[start] = true
  while next < @opening.size and area <= limit {
    for neighbor in @neighbors[@opening[next]] {
      if @is_in_opening[neighbor] or not @open_in[neighbor].has(decade) { continue }
      @opening.push(neighbor)
      @is_in_opening[neighbor] = true
      area += @forest.stands[neighbor].area
    }

    next += 1
  }

  while @opening.pop() is some(stand) { @is_in_opening[stand] = false }
  area <= limit
}
