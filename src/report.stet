// The tables that describe a plan, as text for reading or as CSV.
import csv
import unicode { Align }
import ./draft { Draft, Limit }
import ./forest { Barrier, Council, Forest }
import ./openings { largest_opening }
import ./plan { Breach, Plan }
import ./roadwork { road_jobs }
import ./standing { Reason, why_standing }

pub table Section | title: Str {
  decades         | "Decades"
  harvests        | "Harvests"
  roads           | "Road work"
  standing        | "Left standing"
}

data Table { columns: List<(Text, Align)>, rows: List<List<Text>> = [] }

pub fn as_text(plan: Plan) -> Text {
  var text = limits_text(plan.forest.council)
  sold = plan.forest.stands.count(stand => stand.is_sold)
  if sold > 0 { text.add("Sold stands: {sold}\n") }

  for section in Section.all {
    text.add("\n{section.title}\n{table_for(plan, section).aligned()}")
  }

  text
}

pub fn as_csv(plan: Plan, section: Section) -> Text {
  table = table_for(plan, section)
  var writer = csv.Writer.for_people(',', line_ending: :lf)
  writer.write_row(table.columns.map(column => column.0.replace(" ", "_")))
  for row in table.rows { writer.write_row(row) }
  writer.take_text()
}

fn Table.aligned(self) -> Text {
  if @rows.is_empty() { return "none\n" }
  headings = @columns.map(column => column.0)
  unicode.format_table([headings] + @rows, @columns.map(column => column.1))
}

fn limits_text(council: Council) -> Text {
  timber = if council.timber_goal is some(goal) {
    "{goal} a decade, give or take {council.timber_tolerance_percent}%"
  } else {
    "as much as can be kept steady"
  }

  var text = """
    Openings: at most {council.max_opening_area} each
    Old forest: at least {council.min_old_forest_area}
    Timber goal: {timber}

    """
  if council.max_cuts_per_stand > 1 {
    text.add("Cuts: at most {council.max_cuts_per_stand} for each stand\n")
  }

  if council.min_timber_left > 0 {
    text.add("Timber left: at least {council.min_timber_left}\n")
  }

  text
}

fn table_for(plan: Plan, section: Section) -> Table {
  match section {
    :decades => decades_table(plan)
    :harvests => harvests_table(plan)
    :roads => roads_table(plan)
    :standing => standing_table(plan)
  }
}

fn decades_table(plan: Plan) -> Table {
  var table = Table {
    columns: [
      ("decade", :right),
      ("timber", :right),
      ("goal", :left),
      ("open ground", :right),
      ("largest opening", :right),
      ("old forest", :right),
      ("road cost", :right),
      ("timber left", :right),
    ],
  }

  jobs = road_jobs(plan)
  for decade in 0..plan.forest.council.decades {
    timber = plan.timber(decade)
    road_cost = jobs.sum(job => if job.decade == decade { job.cost } else { 0 })
    table.rows.push([
      "{decade + 1}",
      "{timber}",
      goal_outcome(plan.forest.council, timber),
      "{plan.open_ground(decade)}",
      "{largest_opening(plan.forest, plan.cuts, decade).area}",
      "{plan.old_forest(decade)}",
      "{road_cost}",
      "{plan.timber_left(decade)}",
    ])
  }

  table
}

fn goal_outcome(council: Council, timber: Int) -> Text {
  goal = council.timber_goal else return "none"
  if council.is_near(timber, goal) { return "met" }
  if timber < goal { "short by {goal - timber}" } else { "over by {timber - goal}" }
}

fn harvests_table(plan: Plan) -> Table {
  var table = Table {
    columns: [
      ("decade", :right),
      ("road", :left),
      ("stand", :left),
      ("area", :right),
      ("age", :right),
      ("timber", :right),
    ],
  }

  forest = plan.forest
  for decade in 0..forest.council.decades {
    for id in plan.stands_cut_in(decade).sorted_by(cut => plan.road_to(cut)) {
      stand = forest.stands[id]
      table.rows.push([
        "{decade + 1}",
        forest.network.roads[plan.road_to(id)].name,
        stand.name,
        "{stand.area}",
        "{stand.age_at(plan.cuts[id], decade)}",
        "{plan.timber_from(id, decade)}",
      ])
    }
  }

  table
}

fn roads_table(plan: Plan) -> Table {
  var table = Table {
    columns: [
      ("decade", :right),
      ("road", :left),
      ("work", :left),
      ("cost", :right),
      ("stands", :right),
      ("timber", :right),
    ],
  }

  for job in road_jobs(plan) {
    timber = job.stands.sum(id => plan.timber_from(id, job.decade))
    table.rows.push([
      "{job.decade + 1}",
      plan.forest.network.roads[job.road].name,
      if job.builds_road { "build" } else { "open" },
      "{job.cost}",
      "{job.stands.size}",
      "{timber}",
    ])
  }

  table
}

fn standing_table(plan: Plan) -> Table {
  var table = Table { columns: [("stand", :left), ("area", :right), ("reason", :left)] }
  var draft = Draft.new(plan)
  for id, stand in plan.forest.stands {
    if plan.cuts[id].is_empty() {
      reason = reason_text(plan.forest, why_standing(edit draft, id))
      table.rows.push([stand.name, "{stand.area}", reason])
    }
  }

  table
}

fn reason_text(forest: Forest, reason: Reason) -> Text {
  match reason {
    :obstacle(:barrier(barrier)) => barrier_text(forest, barrier)
    :obstacle(:too_large) => "larger than an opening may be"
    :obstacle(:too_young) => "too young"
    :obstacle(:no_timber) => "no timber"
    :limits(limits) => limits.map(limit => limit_text(limit)).join(", or ")
    :not_chosen => "allowed, but not chosen"
  }
}

table limit_text(limit: Limit) -> Str {
  :old_forest  => "needed as old forest"
  :opening     => "would make too large an opening"
  :timber_left => "needed for the timber left"
}

fn barrier_text(forest: Forest, barrier: Barrier) -> Text {
  match barrier {
    :protected => "protected"
    :no_road => "no road"
    :barred_road(road, crossed) => "new road {forest.network.roads[road].name} would cross protected stand {forest.stands[crossed].name}"
  }
}

// Why a forest gets no plan, if it has this breach with nothing cut but its sold stands.
pub fn refusal_text(forest: Forest, breach: Breach) -> Text {
  council = forest.council
  sold = forest.stands.filter(stand => stand.is_sold).map(stand => stand.name)
  cut = if sold.is_empty() { "nothing is cut" } else { "only the sold stands are cut" }
  sales = if sold.is_empty() { "" } else { ". Sold: {sold.join(", ")}" }
  match breach {
    :cut_not_allowed(id, :barrier(barrier)) =>
      "no plan can keep the limits: sold stand {forest.stands[id].name} may not be cut "
        + "in decade 1: {barrier_text(forest, barrier)}"
    :cut_not_allowed(id, :too_young) =>
      "no plan can keep the limits: sold stand {forest.stands[id].name} may not be cut "
        + "in decade 1: too young"
    :opening_too_large(decade, opening) => {
      names = opening.stands.sorted().map(id => forest.stands[id].name).join(", ")
      "no plan can keep the limits: even if {cut}, decade {decade + 1} has an opening of "
        + "{opening.area} ({names}), and the limit is {council.max_opening_area}{sales}"
    }
    :too_little_old_forest(decade, area) =>
      "no plan can keep the limits: even if {cut}, decade {decade + 1} has {area} of old forest, "
        + "and {council.min_old_forest_area} is required{sales}"

    // Some schedule might leave more timber, so this refusal doesn't say that none can.
    :too_little_timber_left(timber) => "no plan: even if {cut}, the timber left is {timber}, "
      + "and {council.min_timber_left} is required{sales}"

    :sold_cut_missing(_) | :cut_not_allowed(_, :too_many_cuts | :after_last_decade) =>
      panic("make_plan is proved never to fail with these")
  }
}
