import ./plan
import ./samples { with_breaks }

// M makes a file in the folder that R reads, and X has nothing to do with either.
const listed =
  "step Base;takes 1s;step M;takes 1s;adds /d/f 1;step R;takes 1s;reads /d;step X;takes 1s"

fn is_allowed(order: [Size]) -> Bool {
  steps = plan.parse(with_breaks(listed)).outline.layout.steps
  Ties.new(steps, users_by_path(steps)).allow(order)
}

test "an order is allowed if it keeps the base first, and tied steps in order" {
  expect is_allowed([0, 1, 2, 3]) and is_allowed([0, 1, 3, 2]) and is_allowed([0, 3, 1, 2])
  expect not is_allowed([3, 0, 1, 2]) and not is_allowed([0, 2, 3, 1])
}

test "an order isn't allowed if it loses, repeats or invents a step" {
  expect not is_allowed([0, 1, 2]) and not is_allowed([0, 1, 2, 3, 3])
  expect not is_allowed([0, 1, 2, 2]) and not is_allowed([0, 1, 2, 4])
}
