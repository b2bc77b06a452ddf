// Works out a suggestion for each goal. A search proposes the layers, and they're checked and
// costed by the same code as any other order.
import ./analysis { Analysis, Totals }
import ./exact
import ./layout { Arrangement }
import ./plan { Plan }
import ./ranking { Goal }
import ./search
import ./summaries
import ./ties { Ties }

// The plan as it would be after taking a suggestion, and its totals.
pub type Suggestion { pub readonly plan: Plan, pub readonly totals: Totals }

fn Suggestion.new(take plan: Plan, arrangement: Arrangement, ties: Ties) -> Suggestion {
  plan.outline.rearrange(arrangement, ties)
  analysis = Analysis.new(plan.outline.layout, plan)
  if analysis.shipments.any(each => each.exposed.any(path => each.lingering.has(path))) {
    panic("no search lets a private file linger")
  }

  Suggestion { plan, totals: analysis.totals }
}

pub fn Suggestion.is_present_in(self, plan: Plan) -> Bool { @plan.outline == plan.outline }

// Returns whether this plan's suggestions are sure to be the best.
pub fn are_best(plan: Plan) -> Bool { plan.outline.layout.steps.size <= exact.max_steps }

// Returns one for each goal.
pub fn suggest(plan: Plan) -> List<Suggestion> {
  users = ties.users_by_path(plan.outline.layout.steps)
  tied = Ties.new(plan.outline.layout.steps, users)
  steps = summaries.summarize(plan, users, tied)
  Goal.all.map(goal => {
    arrangement = if are_best(plan) {
      exact.best_arrangement(steps, goal)
    } else {
      search.good_arrangement(steps, goal)
    }

    Suggestion.new(plan, arrangement, tied)
  })
}
