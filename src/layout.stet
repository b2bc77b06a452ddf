// Steps in an order, grouped into layers.
import ./image { Step, Steps }

// A layer is the steps from `start` up to, but not including, `end`.
pub data Layer { start: Size, end: Size }

// `opens_layer` says, for each step, whether it's the first in its layer.
pub type Layout { pub readonly steps: Steps, pub readonly opens_layer: List<Bool> }
  claim @opens_layer.size == @steps.size
  claim @steps.is_empty() or @opens_layer[0]

pub fn Layout.new() -> Layout { Layout { steps: [], opens_layer: [] } }

// The first step always opens a layer.
pub fn Layout.push(edit self, take step: Frozen<Step>, opens_layer: Bool) {
  @opens_layer.push(opens_layer or @steps.is_empty())
  @steps.push(step)
}

// Every step is in exactly one layer, and no layer is empty.
pub spec fn covers_all(layers: [Layer], step_count: Int) -> Bool {
  (every layer in layers { layer.start < layer.end <= step_count })
    and (every i in 1..layers.size { layers[i].start == layers[i - 1].end })
    and if layers.is_empty() {
      step_count == 0
    } else {
      layers[0].start == 0 and layers[layers.size - 1].end == step_count
    }
}

// These are its layers, from the top.
pub spec fn Layout.has_layers(self, layers: [Layer]) -> Bool {
  covers_all(layers, @steps.size) and every layer in layers {
    every at in layer.start..layer.end { @opens_layer[at] == (at == layer.start) }
  }
}

pub fn Layout.layers(self) -> List<Layer> {
  claim @has_layers(result)

  var layers = List<Layer>()
  for at, opens in @opens_layer {
    if opens {
      layers.push(Layer { start: at, end: at + 1 })
    } else {
      layers[layers.size - 1].end = at + 1
    }
  }

  layers
}

// Returns the index of the layer that holds the step at this position.
pub fn Layout.layer_index(self, at: Size) -> Size {
  claim every layers: List<Layer> {
    if @has_layers(layers) {
      result < layers.size and layers[result].start <= at < layers[result].end
    }
  } by {
    counts_layers(self, layers, at)
  }

  @opens_layer[1..at + 1].count(opens => opens)
}

proof fn counts_layers(layout: Layout, layers: [Layer], at: Int) {
  require layout.has_layers(layers) and 0 <= at < layout.steps.size

  spec index = layout.opens_layer[1..at + 1].count(opens => opens)
  claim index < layers.size and layers[index].start <= at < layers[index].end

  if at > 0 { counts_layers(layout, layers, at - 1) }
}

// The steps at these two positions are in one layer.
pub spec fn Layout.groups(self, one: Int, other: Int) -> Bool {
  every at, opens in @opens_layer { not (opens and min(one, other) < at <= max(one, other)) }
}

pub fn Layout.steps_in(self, layer: Layer) -> [Frozen<Step>] { @steps[layer.start..layer.end] }

// Two neighboring runs of steps that are to change places: `start..middle` and `middle..end`. If
// they're whole layers, they take their grouping with them.
pub data Swap { start: Size, middle: Size, end: Size, moves_layers: Bool = false }
  where start < middle < end

// Where the step at this position goes.
pub spec fn Swap.destination(self, at: Int) -> Int {
  if @start <= at < @middle {
    at + @end - @middle
  } else if @middle <= at < @end {
    at - @middle + @start
  } else {
    at
  }
}

// The runs are whole layers, or else are both inside one layer.
pub spec fn Layout.suits(self, swap: Swap) -> Bool {
  swap.end <= @steps.size
    and if swap.moves_layers {
      @opens_layer[swap.start]
        and @opens_layer[swap.middle]
        and (swap.end == @steps.size or @opens_layer[swap.end])
    } else {
      @groups(swap.start, swap.end - 1)
    }
}

// The runs have changed places, and each step shares a layer with the same steps as before.
pub spec fn Layout.is_swap_of(self, was: Layout, swap: Swap) -> Bool {
  swap.end <= @steps.size
    and @steps.size == was.steps.size
    and (every at, step in was.steps { identical(@steps[swap.destination(at)], step) })
    and every lower in 0..@steps.size {
      every upper in 0..lower {
        @groups(swap.destination(upper), swap.destination(lower)) == was.groups(upper, lower)
      }
    }
}

pub fn Layout.swapped(self, swap: Swap) -> Layout {
  require swap.end <= @steps.size
  require not swap.moves_layers or @opens_layer[swap.middle]
  proved require @suits(swap)

  claim result.is_swap_of(self, swap)

  Layout {
    steps: swap.apply_to(@steps),
    opens_layer: if swap.moves_layers { swap.apply_to(@opens_layer) } else { @opens_layer },
  }
}

fn Swap.apply_to<T: Copy + Owned>(self, items: [T]) -> List<T> {
  items[..@start] + items[@middle..@end] + items[@start..@middle] + items[@end..]
}

// New layers for a layout's steps, each of which is given by its present position.
pub type Arrangement = List<List<Size>>

pub fn order_of(arrangement: [List<Size>]) -> List<Size> {
  arrangement.flat_map(layer => copy layer)
}

pub fn Layout.arrangement(self) -> Arrangement {
  @layers().map(layer => List.filled_by(layer.end - layer.start, i => Size(layer.start + i)))
}

pub fn Layout.arranged(self, arrangement: Arrangement) -> Layout {
  spec order = order_of(arrangement)
  claim result.steps.size == order.size
  claim every at in 0..order.size {
    order[at] < @steps.size and identical(result.steps[at], @steps[order[at]])
  }

  opens_layer = arrangement.flat_map(layer => List.filled_by(layer.size, place => place == 0))
  var arranged = Layout.new()
  for place, at in order_of(arrangement) { arranged.push(@steps[at], opens_layer[place]) }

  arranged
}

// Puts a boundary between layers just above this step, or takes it away.
pub fn Layout.set_boundary(edit self, at: Size, is_boundary: Bool) {
  require 0 < at < @steps.size

  claim identical(@steps, old @steps)
  claim @opens_layer == (old @opens_layer).with_item_at(at, is_boundary)

  @opens_layer[at] = is_boundary
}
