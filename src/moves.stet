// What each move means for the row of the outline that it's made on.
import ./layout { Layer, Layout, Swap }
import ./outline { Outline, is_forbidden, keeps_inputs }

// A row of the outline: a layer's heading by the layer's index, or a step by its position.
pub type Row = layer(Size) | step(Size)

spec fn Row.is_in(self, layout: Layout, layers: [Layer]) -> Bool {
  match self {
    :layer(index) => index < layers.size
    :step(at) => at < layout.steps.size
  }
}

pub fn rows(layout: Layout) -> List<Row> {
  claim every row in result { row.is_in(layout, layout.layers()) }

  var rows = List<Row>()
  for index, layer in layout.layers() {
    rows.push(:layer(index))
    for at in layer.start..layer.end { rows.push(:step(at)) }
  }

  rows
}

pub type Move = up | down | split | merge

// A move that has nothing to do.
pub table NoMove | message: Str {
  at_top         | "It's already at the top."
  at_bottom      | "It's already at the bottom."
  starts_layer   | "A layer already starts here."
  first_layer    | "There's no layer above to merge with."
}

// A layer passes the next layer, and a step passes the next step of its own layer. No other move
// changes the order.
spec fn swap_for(layout: Layout, layers: [Layer], move: Move, row: Row) -> Swap? {
  if move is :split | :merge { return none }
  match row {
    :step(at) => {
      upper = if move is :up { at - 1 } else { at }
      if upper < 0 or upper + 1 >= layout.steps.size or not layout.groups(upper, upper + 1) {
        return none
      }

      Swap { start: upper, middle: upper + 1, end: upper + 2 }
    }
    :layer(index) => {
      first = if move is :up { index - 1 } else { index }
      if first < 0 or first + 1 >= layers.size { return none }
      (start, middle, end) = (layers[first].start, layers[first + 1].start, layers[first + 1].end)
      if start < middle < end { Swap { start, middle, end, moves_layers: true } } else { none }
    }
  }
}

// Whether the steps at these two positions are in one layer after a move that swaps nothing.
spec fn will_group(
  layout: Layout,
  layers: [Layer],
  move: Move,
  row: Row,
  upper: Int,
  lower: Int,
) -> Bool {
  together = layout.groups(upper, lower)
  match (move, row) {
    // The step leaves its layer for the next one, or for one of its own.
    (:up, :step(at)) => if lower == at {
      layout.groups(upper, at - 1)
    } else {
      together and upper != at
    }
    (:down, :step(at)) => if upper == at {
      layout.groups(at + 1, lower)
    } else {
      together and lower != at
    }
    (:split, :step(at)) => together and not upper < at <= lower
    (:merge, _) => together or any index in 1..layers.size {
      row.is_within(layers, index)
        and layers[index - 1].start <= upper
        and lower < layers[index].end
    }
    (:up | :down | :split, :layer(_)) => together
  }
}

spec fn Row.is_within(self, layers: [Layer], index: Int) -> Bool {
  match self {
    :layer(own) => own == index
    :step(at) => layers[index].start <= at < layers[index].end
  }
}

// `now` has the same order as `was`, in the layers that this move leaves.
spec fn is_regrouped(now: Layout, was: Layout, layers: [Layer], move: Move, row: Row) -> Bool {
  identical(now.steps, was.steps) and every lower in 0..was.steps.size {
    every upper in 0..lower {
      now.groups(upper, lower) == will_group(was, layers, move, row, upper, lower)
    }
  }
}

// Returns where the row has gone. Fails with a `NoMove` or an `outline.Refusal`.
pub fn make(edit outline: Outline, move: Move, row: Row) -> Row {
  require rows(outline.layout).has(row)

  spec was = old outline.layout
  spec layers = was.layers()

  // A swap is made unless it's forbidden. Any other move is made unless it would change nothing.
  claim if swap_for(was, layers, move, row) is some(swap) {
    fails == is_forbidden(was.steps, swap) and (fails or outline.layout.is_swap_of(was, swap))
  } else {
    is_regrouped(outline.layout, was, layers, move, row)
      and fails == (outline.layout.opens_layer == was.opens_layer)
  }

  // The harm: no reader passes a maker or loses a file, and no step is lost.
  claim keeps_inputs(was.steps, outline.layout.steps)
  claim is_permutation(outline.layout.steps, old outline.layout.steps)
  claim if fails { identical(outline, old outline) }

  match (move, row) {
    (:up, :step(at)) => :step(raise_step(edit outline, at))
    (:down, :step(at)) => :step(lower_step(edit outline, at))
    (:up, :layer(index)) => {
      if index == 0 { fail NoMove.at_top }
      swap_with_next_layer(edit outline, index - 1)
      :layer(index - 1)
    }
    (:down, :layer(index)) => {
      if index + 1 == outline.layout.layers().size { fail NoMove.at_bottom }
      swap_with_next_layer(edit outline, index)
      :layer(index + 1)
    }
    (:split, :layer(_)) => fail NoMove.starts_layer
    (:split, :step(at)) => {
      if outline.layout.opens_layer[at] { fail NoMove.starts_layer }
      outline.set_boundary(at, true)
      row
    }
    (:merge, :layer(index)) => {
      merge_upward(edit outline, index)
      :layer(index - 1)
    }
    (:merge, :step(at)) => {
      merge_upward(edit outline, outline.layout.layer_index(at))
      row
    }
  }
}

// A step at the top of its layer first joins the layer above, without passing any step. At the very
// top it gets a layer of its own.
fn raise_step(edit outline: Outline, at: Size) -> Size {
  if not outline.layout.opens_layer[at] {
    outline.swap(Swap { start: at - 1, middle: at, end: at + 1 })
    return at - 1
  }

  is_alone = ends_layer(outline.layout, at)
  if at == 0 and is_alone { fail NoMove.at_top }
  if at > 0 { outline.set_boundary(at, false) }
  if not is_alone { outline.set_boundary(at + 1, true) }
  at
}

// The mirror image of `raise_step`.
fn lower_step(edit outline: Outline, at: Size) -> Size {
  if not ends_layer(outline.layout, at) {
    outline.swap(Swap { start: at, middle: at + 1, end: at + 2 })
    return at + 1
  }

  is_alone = outline.layout.opens_layer[at]
  is_last = at + 1 == outline.layout.steps.size
  if is_last and is_alone { fail NoMove.at_bottom }
  if not is_last { outline.set_boundary(at + 1, false) }
  if not is_alone { outline.set_boundary(at, true) }
  at
}

fn ends_layer(layout: Layout, at: Size) -> Bool {
  at + 1 == layout.steps.size or layout.opens_layer[at + 1]
}

fn swap_with_next_layer(edit outline: Outline, index: Size) {
  layers = outline.layout.layers()
  (upper, lower) = (layers[index], layers[index + 1])
  outline.swap(Swap { start: upper.start, middle: lower.start, end: lower.end, moves_layers: true })
}

fn merge_upward(edit outline: Outline, index: Size) {
  spec was = old outline.layout
  claim fails == (index == 0)
  claim if fails { identical(outline, old outline) }
  claim if succeeds { outline.layout.opens_layer != was.opens_layer }
  claim is_regrouped(outline.layout, was, was.layers(), :merge, :layer(index))

  if index == 0 { fail NoMove.first_layer }
  outline.set_boundary(outline.layout.layers()[index].start, false)
}
