// Finds a short way to name a shape. It only looks at the shape, so the same ground always gets the
// same words.
//
// Any part that's partly covered is either named whole with its gaps excepted, or cut in half one
// way or the other. Each choice is tried, and the one that names the fewest parts wins.
import ./parts { Part }
import ./shapes { Shape }

pub data Phrase { part: Part, exceptions: List<Part> = [] }

// The phrases don't overlap, and together they cover exactly the shape.
pub fn phrases_for(shape: Shape) -> List<Phrase> {
  var plans = Plans()
  _ = plan_part(shape, Part {}, edit plans)
  ground_in(Part {}, plans)
}

// How many parts it takes to name something, and the halves to name it in, if it's cut at all.
data Choice { count: Int, halves: [Part; 2]? = none }

// How to name the ground in a part, and how to name the rest of it, which can't use exceptions.
data Plan { ground: Choice, gaps: Choice }

type Plans = Map<Part, Plan>

// Adds the part's plan, and returns its counts for the ground and for the gaps.
fn plan_part(shape: Shape, part: Part, edit plans: Plans) -> (Int, Int) {
  if plans.get(part) is some(known) { return (known.ground.count, known.gaps.count) }

  plan = match shape.coverage_of(part) {
    :empty => Plan { ground: Choice { count: 0 }, gaps: Choice { count: 1 } }
    :whole => Plan { ground: Choice { count: 1 }, gaps: Choice { count: 0 } }
    // allow(may-not-terminate): each cut halves the part, and none goes deeper than the shape.
    :mixed(depth) => plan_cuts(shape, useful_cuts(part, depth), edit plans)
  }

  counts = (plan.ground.count, plan.gaps.count)
  plans[part] = plan
  counts
}

// There's nothing to gain from cutting more finely than the shape does there.
fn useful_cuts(part: Part, depth: Int) -> List<[Part; 2]> {
  var cuts = List<[Part; 2]>()
  if part.rows.size < depth {
    cuts.push([Part { rows: [:north] }.within(part), Part { rows: [:south] }.within(part)])
  }

  if part.columns.size < depth {
    cuts.push([Part { columns: [:east] }.within(part), Part { columns: [:west] }.within(part)])
  }

  cuts
}

fn plan_cuts(shape: Shape, cuts: [[Part; 2]], edit plans: Plans) -> Plan {
  var for_ground = List<Choice>(), for_gaps = List<Choice>()
  for halves in cuts {
    (first_ground, first_gaps) = plan_part(shape, halves[0], edit plans)
    (second_ground, second_gaps) = plan_part(shape, halves[1], edit plans)
    for_ground.push(Choice { count: first_ground + second_ground, halves })
    for_gaps.push(Choice { count: first_gaps + second_gaps, halves })
  }

  // This comes last, so that a cut wins a tie.
  gaps = shortest(for_gaps)
  for_ground.push(Choice { count: 1 + gaps.count })
  Plan { ground: shortest(for_ground), gaps }
}

fn shortest(choices: [Choice]) -> Choice {
  choices.min_by(choice => choice.count) else panic("a part that's partly covered can be cut")
}

fn ground_in(part: Part, plans: Plans) -> List<Phrase> {
  choice = plans[part].ground

  // allow(may-not-terminate): it follows the cuts that plan_part made.
  if choice.halves is some(halves) { return halves.flat_map(half => ground_in(half, plans)) }
  if choice.count == 0 { [] } else { [Phrase { part, exceptions: gaps_in(part, plans) }] }
}

fn gaps_in(part: Part, plans: Plans) -> List<Part> {
  choice = plans[part].gaps

  // allow(may-not-terminate): it follows the cuts that plan_part made.
  if choice.halves is some(halves) { return halves.flat_map(half => gaps_in(half, plans)) }
  if choice.count == 0 { [] } else { [part] }
}
