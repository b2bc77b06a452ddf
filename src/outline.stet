// A layout that can be built, and the only ways to change one.
import ./changes { build_alike }
import ./image { Step, can_build, content_after, finds, have_own_names }
import ./layout { Arrangement, Layout, Swap }
import ./ties { keeps_ties }

part proofs/outline

pub type Outline { pub readonly layout: Layout }
  // Every step finds a file at each path that it reads.
  claim can_build(@layout.steps)
  claim have_own_names(@layout.steps)
  // No step is lost, repeated or altered.
  claim every method { is_permutation(@layout.steps, old @layout.steps) }
  // However it's changed, no reader passes a maker or loses a file.
  claim every method { keeps_inputs(old @layout.steps, @layout.steps) }

// No step is now above one that was above it and makes a file that it reads, in either its old
// place or its new one. Each still finds every file that it did.
pub spec fn keeps_inputs(was: [Frozen<Step>], now: [Frozen<Step>]) -> Bool {
  every old_place in 0..was.size {
    every place in 0..now.size {
      every file: Text {
        (found, is_found) = (finds(was, old_place, file), finds(now, place, file))
        if now[place].name == was[old_place].name and (found or is_found) {
          is_found and every maker in was[..old_place] {
            if maker.adds.has(file) { not now[place..].any(step => step.name == maker.name) }
          }
        }
      }
    }
  }
}

// Fails with an `image.UnmetNeed`.
pub fn Outline.new(take layout: Layout) -> Outline {
  proved require have_own_names(layout.steps)

  claim succeeds == can_build(layout.steps)
  claim if succeeds { identical(result.layout, layout) }

  if image.first_unmet_need(layout.steps) is some(need) { fail need }
  Outline { layout }
}

// Why a move isn't allowed. Steps are given by their names.
pub type Refusal =
  | before_maker(reader: Text, maker: Text, path: Text)
  | after_deletion(reader: Text, path: Text)

spec fn reordered(was: [Frozen<Step>], swap: Swap) -> [Frozen<Step>] {
  Swap { start, middle, end, .. } = swap
  was[..start] + was[middle..end] + was[start..middle] + was[end..]
}

// A step goes above one that makes a file it reads, in either its old place or its new one.
spec fn passes_maker(was: [Frozen<Step>], swap: Swap) -> Bool {
  any at in swap.middle..swap.end {
    any file: Text {
      (finds(was, at, file) or finds(reordered(was, swap), swap.destination(at), file))
        and any maker in was[swap.start..swap.middle] { maker.adds.has(file) }
    }
  }
}

// A step, whether it moves or not, no longer finds a file that it did.
spec fn loses_file(was: [Frozen<Step>], swap: Swap) -> Bool {
  any at in 0..was.size {
    any file: Text {
      finds(was, at, file) and not finds(reordered(was, swap), swap.destination(at), file)
    }
  }
}

pub spec fn is_forbidden(was: [Frozen<Step>], swap: Swap) -> Bool {
  passes_maker(was, swap) or loses_file(was, swap)
}

fn find_passed_maker(was: [Frozen<Step>], swap: Swap) -> Refusal? {
  proved require swap.end <= was.size

  claim (result is not none) == passes_maker(was, swap)

  Swap { start, middle, end, .. } = swap
  lowered = was[start..middle]
  found = try image.find_faulty_reading(
    was[middle..end],
    was[..middle],
    was[..start],
    image.added_files(lowered),
    (had, has) => had or has,
  )

  maker =
    lowered.last_where(step => step.adds.has(found.file)) else panic("each suspect has a maker")
  :before_maker(found.reader, maker.name, found.file)
}

// A raised step can only lose a file by passing its maker, so this looks at the others.
fn find_lost_file(was: [Frozen<Step>], wanted: [Frozen<Step>], swap: Swap) -> Refusal? {
  proved require swap.end <= was.size and identical(wanted, reordered(was, swap))
  proved require not passes_maker(was, swap)

  claim (result is not none) == loses_file(was, swap)

  Swap { start, middle, end, .. } = swap
  (lowered, raised) = (was[start..middle], was[middle..end])
  restored = Set.of(image.added_files(raised))
  prove every at in 0..was.size {
    every file: Text { is_loss_explained(was, swap, at, file) }
  } by {
    explain_loss(was, swap, at, file)
  }

  // A lowered step now follows the raised steps' deletions. A later step loses a file only if the
  // raised steps were putting it back.
  found = image.find_faulty_reading(
    lowered,
    was[..start],
    wanted[..start + raised.size],
    image.deleted_files(raised),
    (had, has) => had and not has,
  )
    else try image.find_faulty_reading(
      was[end..],
      was[..end],
      wanted[..end],
      image.deleted_files(lowered).filter(file => restored.has(file)),
      (had, has) => had and not has,
    )

  :after_deletion(found.reader, found.file)
}

// Fails with a `Refusal`.
pub fn Outline.swap(edit self, swap: Swap) {
  require swap.end <= @layout.steps.size
  require not swap.moves_layers or @layout.opens_layer[swap.middle]
  proved require @layout.suits(swap)

  spec was = old @layout.steps

  // It's refused just when a step would pass one that supplies it, or would miss a file.
  claim fails == is_forbidden(was, swap)
  claim if succeeds { identical(@layout.steps, reordered(was, swap)) }
  claim if succeeds { @layout.is_swap_of(old @layout, swap) }
  claim if fails { identical(self, old self) }

  proposed = @layout.swapped(swap)
  if find_passed_maker(@layout.steps, swap) is some(refusal) { fail refusal }
  if find_lost_file(@layout.steps, proposed.steps, swap) is some(refusal) { fail refusal }

  @layout = proposed
}

pub fn Outline.set_boundary(edit self, at: Size, is_boundary: Bool) {
  require 0 < at < @layout.steps.size

  claim identical(@layout.steps, old @layout.steps)
  claim @layout.opens_layer == (old @layout.opens_layer).with_item_at(at, is_boundary)

  @layout.set_boundary(at, is_boundary)
}

// Reorders and regroups the steps all at once.
pub fn Outline.rearrange(edit self, arrangement: Arrangement) {
  spec was = old @layout.steps
  spec order = layout.order_of(arrangement)
  proved require keeps_ties(@layout.steps, layout.order_of(arrangement))

  claim ties.is_reordered(was, @layout.steps, order)
  claim build_alike(was, @layout.steps)

  arranged = @layout.arranged(arrangement)
  proof ties.kept_ties_change_nothing(was, arranged.steps, order)
  @layout = arranged
}
