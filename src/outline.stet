// A layout that can be built, and the only ways to change one.
import ./image { Step, can_build, finds }
import ./layout { Layout, Swap }

pub type Outline { pub readonly layout: Layout }
  // Every step finds a file at each path that it reads.
  claim can_build(@layout.steps)
  // No step is lost, repeated or altered.
  claim every method { is_permutation(@layout.steps, old @layout.steps) }

// Fails with an `image.UnmetNeed`.
pub fn Outline.new(take layout: Layout) -> Outline {
  claim succeeds == can_build(layout.steps)
  claim if succeeds { identical(result.layout, layout) }

  if image.first_unmet_need(layout.steps) is some(need) { fail need }
  Outline { layout }
}

// Why a move isn't allowed. Steps are given by their names.
pub type Refusal =
  | before_maker(reader: Text, maker: Text, path: Text)
  | after_deletion(reader: Text, path: Text)

// A step goes above one that makes a file it reads, in either its old place or its new one.
spec fn passes_maker(was: [Frozen<Step>], wanted: [Frozen<Step>], swap: Swap) -> Bool {
  any at in swap.middle..swap.end {
    any file: Text {
      (finds(was, at, file) or finds(wanted, swap.destination(at), file))
        and any maker in was[swap.start..swap.middle] { maker.adds.has(file) }
    }
  }
}

// A step, whether it moves or not, no longer finds a file that it did.
spec fn loses_file(was: [Frozen<Step>], wanted: [Frozen<Step>], swap: Swap) -> Bool {
  any at in 0..was.size {
    any file: Text {
      finds(was, at, file) and not finds(wanted, swap.destination(at), file)
    }
  }
}

fn find_supply(makers: [Frozen<Step>], readers: [Frozen<Step>]) -> Refusal? {
  for reader in readers {
    for path in reader.needs {
      if makers.last_where(maker => maker.adds.has(path)) is some(maker) {
        return :before_maker(reader.name, maker.name, path)
      }
    }
  }

  none
}

// Fails with a `Refusal`.
pub fn Outline.swap(edit self, swap: Swap) {
  require swap.end <= @layout.steps.size
  require not swap.moves_layers or @layout.opens_layer[swap.middle]

  spec was = old @layout.steps
  spec lowered = was[swap.start..swap.middle]
  spec raised = was[swap.middle..swap.end]
  spec wanted = was[..swap.start] + raised + lowered + was[swap.end..]

  // It's refused just when a step would pass one that supplies it, or would miss a file.
  claim fails == (passes_maker(was, wanted, swap) or loses_file(was, wanted, swap))
  claim if succeeds { identical(@layout.steps, wanted) }
  claim every at in 0..was.size { identical(wanted[swap.destination(at)], was[at]) }
  claim if fails { identical(self, old self) }

  steps = @layout.steps
  if find_supply(steps[swap.start..swap.middle], steps[swap.middle..swap.end]) is some(refusal) {
    fail refusal
  }

  proposed = @layout.swapped(swap)
  if image.first_unmet_need(proposed.steps) is some(need) {
    fail Refusal.after_deletion(proposed.steps[need.at].name, need.path)
  }

  @layout = proposed
}

pub fn Outline.set_boundary(edit self, at: Size, is_boundary: Bool) {
  require 0 < at < @layout.steps.size

  claim identical(@layout.steps, old @layout.steps)

  @layout.set_boundary(at, is_boundary)
}
