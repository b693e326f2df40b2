// A schedule that's being improved. It takes a move only if the limits still hold, and looks at
// just the ground that the move affects. plan.stet checks the finished schedule without any of this
// code.
import ./forest { Cut, Forest }
import ./obstacles { obstacle }
import ./plan { Plan, no_cuts }
import ./roads { RoadId, StandId }
import ./units { Area, Decade }

pub data Change { stand: StandId, from: Cut, to: Cut }

fn Change.undone(self) -> Change { Change { stand: @stand, from: @to, to: @from } }

// Visits each decade whose cuts the move changes, once.
pub fn each_decade(move: [Change], visit: fn(Decade)) {
  for at, change in move {
    for cut in [change.from, change.to] {
      decade = cut else continue
      if not move[..at].any(earlier => earlier.from == cut or earlier.to == cut) { visit(decade) }
    }
  }
}

pub type Draft {
  pub readonly forest: Forest,
  pub readonly cuts: List<Cut>,

  // For each stand, the first decade in which it could be cut, if there is one.
  pub readonly earliest: List<Decade?>,

  // The stands that have such a decade.
  pub readonly available: List<StandId>,

  // The totals for each decade.
  pub readonly timber: List<Int>,
  old_forest: List<Area>,
  open_ground: List<Area>,

  // After the last decade.
  timber_left: Int,

  // The timber that each stand would give in each decade, with a row for each stand.
  yields: List<Int>,
  pub readonly neighbors: List<List<StandId>>,

  // Scratch space for measuring an opening, which is left empty and unmarked.
  opening: List<StandId> = [],
  is_in_opening: List<Bool>,
}

pub fn Draft.new(plan: Plan) -> Draft {
  forest = plan.forest
  decades = forest.council.decades
  earliest = List.filled_by(forest.stands.size, id => earliest_cut(forest, id))
  var available = List<StandId>(), yields = List<Int>()
  for id, stand in forest.stands {
    if earliest[id] is not none { available.push(id) }
    for decade in 0..decades { yields.push(stand.timber_in(decade)) }
  }

  var neighbors = List.filled(forest.stands.size, List<StandId>())
  for (one, other) in forest.borders {
    neighbors[one].push(other)
    neighbors[other].push(one)
  }

  Draft {
    forest,
    cuts: plan.cuts,
    earliest,
    available,
    timber: List.filled_by(decades, decade => plan.timber(decade)),
    old_forest: List.filled_by(decades, decade => plan.old_forest(decade)),
    open_ground: List.filled_by(decades, decade => plan.open_ground(decade)),
    timber_left: plan.timber_left(decades - 1),
    yields,
    neighbors,
    is_in_opening: List.filled(forest.stands.size, false),
  }
}

fn earliest_cut(forest: Forest, id: StandId) -> Decade? {
  if obstacle(forest, id) is not none { return none }
  forest.council.first_harvest(forest.stands[id])
}

pub fn Draft.yield_of(self, stand: StandId, decade: Decade) -> Int {
  @yields[stand * @forest.council.decades + decade]
}

pub fn Draft.best_yield(self, stand: StandId) -> Int {
  var best = 0
  for decade in 0..@forest.council.decades { best = max(best, @yield_of(stand, decade)) }
  best
}

pub fn Draft.road_to(self, stand: StandId) -> RoadId {
  @forest.stands[stand].road else panic("an available stand has a road")
}

// Whether the stand itself allows this, whatever becomes of the others. Ground is never cleared for
// no timber.
pub fn Draft.allows(self, stand: StandId, cut: Cut) -> Bool {
  decade = cut else return true
  @earliest[stand] is some(earliest) and earliest <= decade and @yield_of(stand, decade) > 0
}

// The timber that the decade would have if the move were made.
pub fn Draft.timber_after(self, move: [Change], decade: Decade) -> Int {
  var timber = @timber[decade]
  for change in move {
    if change.from == decade { timber -= @yield_of(change.stand, decade) }
    if change.to == decade { timber += @yield_of(change.stand, decade) }
  }

  timber
}

// A limit that a move would break. If it would break several, the first of these is named.
pub type Limit = old_forest | opening | timber_left

// Makes all of the changes, which are to different stands, or else returns the limit that's in the
// way and makes none.
pub fn Draft.try_move(edit self, move: [Change]) -> Limit? {
  for change in move { @apply(change) }
  broken = try @broken_limit(move)
  @undo(move)
  broken
}

// Returns the limit that's in the way of a move, if any, without making the move.
pub fn Draft.limit_against(edit self, move: [Change]) -> Limit? {
  if @try_move(move) is some(broken) { return broken }
  @undo(move)
  none
}

// Changes to another schedule, which has to keep the limits.
pub fn Draft.adopt(edit self, cuts: [Cut]) {
  var move = List<Change>()
  for stand, to in cuts {
    if to != @cuts[stand] { move.push(Change { stand, from: @cuts[stand], to }) }
  }

  if @try_move(move) is not none { panic("the search broke one of the council's limits") }
}

// Drops the stands' cuts, and allows them no others.
pub fn Draft.withhold(edit self, stands: [StandId]) {
  for stand in stands {
    @apply(Change { stand, from: @cuts[stand], to: none })
    @earliest[stand] = none
  }

  @available = @available.filter(stand => @earliest[stand] is not none)

  // Where a growth table falls with age, the other cuts may have relied on the regrowth from these.
  // The uncut forest leaves enough, or it would have had no plan.
  if @timber_left < @forest.council.min_timber_left { @adopt(no_cuts(@forest)) }
}

fn Draft.undo(edit self, move: [Change]) {
  for change in move { @apply(change.undone()) }
}

fn Draft.apply(edit self, change: Change) {
  require @cuts[change.stand] == change.from

  @cuts[change.stand] = change.to
  if change.from is some(decade) { @timber[decade] -= @yield_of(change.stand, decade) }
  if change.to is some(decade) { @timber[decade] += @yield_of(change.stand, decade) }

  council = @forest.council
  stand = @forest.stands[change.stand]
  @timber_left += stand.timber_at(change.to, council.decades)
    - stand.timber_at(change.from, council.decades)
  for decade in 0..council.decades {
    if council.is_old(stand, change.from, decade) { @old_forest[decade] -= stand.area }
    if council.is_old(stand, change.to, decade) { @old_forest[decade] += stand.area }
    if council.is_open(stand, change.from, decade) { @open_ground[decade] -= stand.area }
    if council.is_open(stand, change.to, decade) { @open_ground[decade] += stand.area }
  }
}

fn Draft.broken_limit(edit self, move: [Change]) -> Limit? {
  if @old_forest.any(area => area < @forest.council.min_old_forest_area) { return :old_forest }

  // Dropping a cut never opens ground, so only the openings around the new cuts can have grown.
  for change in move {
    cut_decade = change.to else continue
    for decade in cut_decade..@forest.council.decades {
      if not @is_open(change.stand, decade) { break }
      if not @opening_fits(change.stand, decade) { return :opening }
    }
  }

  if @timber_left < @forest.council.min_timber_left { :timber_left } else { none }
}

fn Draft.is_open(self, stand: StandId, decade: Decade) -> Bool {
  @forest.council.is_open(@forest.stands[stand], @cuts[stand], decade)
}

// Spreads out from an open stand, and stops as soon as it has found too much open ground.
fn Draft.opening_fits(edit self, start: StandId, decade: Decade) -> Bool {
  limit = @forest.council.max_opening_area

  // Without this, a limit that's too high to matter would have each move cross the whole forest.
  if @open_ground[decade] <= limit { return true }

  var area: Area = @forest.stands[start].area, next = 0
  @opening.push(start)
  @is_in_opening[start] = true
  while next < @opening.size and area <= limit {
    for neighbor in @neighbors[@opening[next]] {
      if @is_in_opening[neighbor] or not @is_open(neighbor, decade) { continue }
      @opening.push(neighbor)
      @is_in_opening[neighbor] = true
      area += @forest.stands[neighbor].area
    }

    next += 1
  }

  while @opening.pop() is some(stand) { @is_in_opening[stand] = false }
  area <= limit
}
