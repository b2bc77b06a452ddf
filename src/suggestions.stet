// Works out a suggestion for each goal. A search proposes the layers, and they're checked and
// costed by the same code as any other order.
import ./analysis { Analysis, Totals }
import ./changes
import ./exact
import ./layout { Arrangement }
import ./outline { keeps_inputs }
import ./plan { Plan }
import ./ranking { Goal }
import ./search
import ./shipping
import ./summaries
import ./ties { Ties }

// The plan as it would be after taking a suggestion, and its totals.
pub type Suggestion {
  pub readonly plan: Plan,
  pub readonly totals: Totals,
  pub readonly is_present: Bool,
}
  claim @totals == Analysis.new(@plan.outline.layout, @plan).totals
  claim shipping.have_no_private_leftover(
    @plan.outline.layout.layers(),
    @plan.outline.layout.steps,
    @plan.private.value,
  )

// It differs from the present plan only in its order and layers, and keeps the ties. So it also
// keeps the rules of a move, and builds the same.
pub spec fn Suggestion.is_for(self, present: Plan) -> Bool {
  (was, now) = (present.outline.layout.steps, @plan.outline.layout.steps)
  identical(@plan, Plan { ..present, outline: @plan.outline })
    and (not @is_present or identical(@plan, present))
    and (@is_present or any order: List<Size> {
      ties.is_reordered(was, now, order) and ties.keeps_ties(was, order)
    })
    and is_permutation(now, was)
    and keeps_inputs(was, now)
    and changes.build_alike(was, now)
}

fn Suggestion.new(present: Plan, arrangement: Arrangement, tied: Ties) -> Suggestion {
  proved require tied.are_of(present.outline.layout.steps)

  claim result.is_for(present)

  if not tied.allow(layout.order_of(arrangement)) { panic("every search keeps the ties") }
  is_present = arrangement == present.outline.layout.arrangement()
  var plan = copy present
  if not is_present { plan.outline.rearrange(arrangement) }

  analysis = Analysis.new(plan.outline.layout, plan)
  if shipping.has_private_leftover(analysis.shipments) {
    panic("no search lets a private file linger")
  }

  Suggestion { plan, totals: analysis.totals, is_present }
}

// Returns whether this plan's suggestions are sure to be the best.
pub fn are_best(plan: Plan) -> Bool { plan.outline.layout.steps.size <= exact.max_steps }

// Returns one for each goal.
pub fn suggest(plan: Plan) -> List<Suggestion> {
  claim every each in result { each.is_for(plan) }

  users = ties.users_by_path(plan.outline.layout.steps)
  tied = Ties.new(plan.outline.layout.steps, users)
  steps = summaries.summarize(plan, users, tied)
  Goal.all.map(goal => {
    arrangement = if are_best(plan) {
      exact.best_arrangement(steps, goal)
    } else {
      search.good_arrangement(steps, goal)
    }

    Suggestion.new(plan, arrangement, tied)
  })
}
