// A layout that can be built.
import ./image { can_build }
import ./layout { Layout }

pub type Outline { pub readonly layout: Layout }
  claim can_build(@layout.steps)

// Fails with an `image.UnmetNeed`.
pub fn Outline.new(take layout: Layout) -> Outline {
  claim succeeds == can_build(layout.steps)
  claim if succeeds { identical(result.layout, layout) }

  if image.first_unmet_need(layout.steps) is some(need) { fail need }
  Outline { layout }
}
