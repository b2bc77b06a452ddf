// What each move means for the row of the outline that it's made on.
import ./layout { Layout, Swap }
import ./outline { Outline }

// A row of the outline: a layer's heading by the layer's index, or a step by its position.
pub type Row = layer(Size) | step(Size)

pub fn rows(layout: Layout) -> List<Row> {
  var rows = List<Row>()
  for index, layer in layout.layers() {
    rows.push(:layer(index))
    for at in layer.start..layer.end { rows.push(:step(at)) }
  }

  rows
}

pub type Move = up | down | split | merge

// A move that has nothing to do.
pub table NoMove | message: Str {
  at_top         | "It's already at the top."
  at_bottom      | "It's already at the bottom."
  starts_layer   | "A layer already starts here."
  first_layer    | "There's no layer above to merge with."
}

// Returns where the row has gone. Fails with a `NoMove` or an `outline.Refusal`.
pub fn make(edit outline: Outline, move: Move, row: Row) -> Row {
  require rows(outline.layout).has(row)

  claim is_permutation(outline.layout.steps, old outline.layout.steps)
  claim if fails { identical(outline, old outline) }

  match (move, row) {
    (:up, :step(at)) => :step(raise_step(edit outline, at))
    (:down, :step(at)) => :step(lower_step(edit outline, at))
    (:up, :layer(index)) => {
      if index == 0 { fail NoMove.at_top }
      swap_with_next_layer(edit outline, index - 1)
      :layer(index - 1)
    }
    (:down, :layer(index)) => {
      if index + 1 == outline.layout.layers().size { fail NoMove.at_bottom }
      swap_with_next_layer(edit outline, index)
      :layer(index + 1)
    }
    (:split, :layer(_)) => fail NoMove.starts_layer
    (:split, :step(at)) => {
      if outline.layout.opens_layer[at] { fail NoMove.starts_layer }
      outline.set_boundary(at, true)
      row
    }
    (:merge, :layer(index)) => {
      merge_upward(edit outline, index)
      :layer(index - 1)
    }
    (:merge, :step(at)) => {
      merge_upward(edit outline, outline.layout.layer_index(at))
      row
    }
  }
}

// A step at the top of its layer first joins the layer above, without passing any step. At the very
// top it gets a layer of its own.
fn raise_step(edit outline: Outline, at: Size) -> Size {
  if not outline.layout.opens_layer[at] {
    outline.swap(Swap { start: at - 1, middle: at, end: at + 1 })
    return at - 1
  }

  is_alone = ends_layer(outline.layout, at)
  if at == 0 and is_alone { fail NoMove.at_top }
  if at > 0 { outline.set_boundary(at, false) }
  if not is_alone { outline.set_boundary(at + 1, true) }
  at
}

// The mirror image of `raise_step`.
fn lower_step(edit outline: Outline, at: Size) -> Size {
  if not ends_layer(outline.layout, at) {
    outline.swap(Swap { start: at, middle: at + 1, end: at + 2 })
    return at + 1
  }

  is_alone = outline.layout.opens_layer[at]
  is_last = at + 1 == outline.layout.steps.size
  if is_last and is_alone { fail NoMove.at_bottom }
  if not is_last { outline.set_boundary(at + 1, false) }
  if not is_alone { outline.set_boundary(at, true) }
  at
}

fn ends_layer(layout: Layout, at: Size) -> Bool {
  at + 1 == layout.steps.size or layout.opens_layer[at + 1]
}

fn swap_with_next_layer(edit outline: Outline, index: Size) {
  layers = outline.layout.layers()
  (upper, lower) = (layers[index], layers[index + 1])
  outline.swap(Swap { start: upper.start, middle: lower.start, end: lower.end, moves_layers: true })
}

fn merge_upward(edit outline: Outline, index: Size) {
  if index == 0 { fail NoMove.first_layer }
  outline.set_boundary(outline.layout.layers()[index].start, false)
}
