// The rules that a plan has to meet before it can be the confirmed map.
import ./atlas { RepId }
import ./plan { Plan }
import ./reply { refusal }
import ./routes { Gap }

const max_listed = 20

pub type Problem = split_territory(rep: RepId, gap: Gap)

pub spec fn is_sound(plan: Plan) -> Bool {
  every rep in 0..plan.team.size { routes.is_connected(plan, rep) }
}

pub fn find(plan: Plan) -> List<Problem> {
  claim result.is_empty() == is_sound(plan)

  var found = List<Problem>()
  for rep in 0..plan.team.size {
    if routes.find_gap(plan, rep) is some(gap) { found.push(:split_territory(rep, gap)) }
  }

  found
}

// Fails with the plan's problems, if it has any. `outcome` tells the manager what that means.
pub fn require_none(plan: Plan, outcome: Str) {
  claim succeeds == is_sound(plan)

  found = find(plan)
  if not found.is_empty() {
    fail refusal(:broken, "{found.size.with_noun("problem")}, so {outcome}", describe(plan, found))
  }
}

pub fn describe(plan: Plan, found: [Problem]) -> List<Text> {
  var lines = found.first_items(max_listed).map(problem => "problem: {explain(plan, problem)}")
  if found.size > max_listed { lines.push("and {found.size - max_listed} more") }
  lines
}

fn explain(plan: Plan, problem: Problem) -> Text {
  match problem {
    :split_territory(rep, gap) => {
      (from, to) = (plan.district_name(gap.from), plan.district_name(gap.to))
      "{plan.rep_name(rep)}'s territory is split, with no way from {from} to {to}"
    }
  }
}
