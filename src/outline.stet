// A layout that can be built, and the only ways to change one.
import ./image { Step, can_build }
import ./layout { Layout, Swap }

pub type Outline { pub readonly layout: Layout }
  // Every step finds the files that it reads.
  claim can_build(@layout.steps)
  // No step is lost, repeated or altered.
  claim every method { is_permutation(@layout.steps, old @layout.steps) }

// Fails with an `image.UnmetNeed`.
pub fn Outline.new(take layout: Layout) -> Outline {
  claim succeeds == can_build(layout.steps)
  claim if succeeds { identical(result.layout, layout) }

  if image.first_unmet_need(layout.steps) is some(need) { fail need }
  Outline { layout }
}

// Why a move isn't allowed. Steps are given by their names.
pub type Refusal =
  | before_maker(reader: Text, maker: Text, path: Text)
  | after_deletion(reader: Text, path: Text)

// One of the `makers` adds a file that one of the `readers` needs.
spec fn supplies(makers: [Frozen<Step>], readers: [Frozen<Step>]) -> Bool {
  any reader in readers {
    any path in reader.needs {
      any maker in makers { maker.adds.has(path) }
    }
  }
}

fn find_supply(makers: [Frozen<Step>], readers: [Frozen<Step>]) -> Refusal? {
  claim (result is not none) == supplies(makers, readers)

  for reader in readers {
    for path in reader.needs {
      if makers.last_where(maker => maker.adds.has(path)) is some(maker) {
        return :before_maker(reader.name, maker.name, path)
      }
    }
  }

  none
}

// Fails with a `Refusal`.
pub fn Outline.swap(edit self, swap: Swap) {
  require swap.end <= @layout.steps.size
  require not swap.moves_layers or @layout.opens_layer[swap.middle]

  spec was = old @layout.steps
  spec lowered = was[swap.start..swap.middle]
  spec raised = was[swap.middle..swap.end]
  spec wanted = was[..swap.start] + raised + lowered + was[swap.end..]

  // It's refused just when a step would pass one that supplies it, or would miss a file.
  claim fails == (supplies(lowered, raised) or not can_build(wanted))
  claim if succeeds { identical(@layout.steps, wanted) }
  claim if fails { identical(self, old self) }

  steps = @layout.steps
  if find_supply(steps[swap.start..swap.middle], steps[swap.middle..swap.end]) is some(refusal) {
    fail refusal
  }

  proposed = @layout.swapped(swap)
  if image.first_unmet_need(proposed.steps) is some(need) {
    fail Refusal.after_deletion(proposed.steps[need.at].name, need.path)
  }

  @layout = proposed
}

pub fn Outline.set_boundary(edit self, at: Size, is_boundary: Bool) {
  require 0 < at < @layout.steps.size

  claim identical(@layout.steps, old @layout.steps)

  @layout.set_boundary(at, is_boundary)
}
