// Steps in an order, grouped into layers.
import ./image { Step, Steps }

// A layer is the steps from `start` up to, but not including, `end`.
pub data Layer { start: Size, end: Size }

// `opens_layer` says, for each step, whether it's the first in its layer.
pub type Layout { pub readonly steps: Steps, pub readonly opens_layer: List<Bool> }
  claim @opens_layer.size == @steps.size
  claim @steps.is_empty() or @opens_layer[0]

pub fn Layout.new() -> Layout { Layout { steps: [], opens_layer: [] } }

// The first step always opens a layer.
pub fn Layout.push(edit self, take step: Frozen<Step>, opens_layer: Bool) {
  @opens_layer.push(opens_layer or @steps.is_empty())
  @steps.push(step)
}

// Every step is in exactly one layer, and no layer is empty.
pub spec fn covers_all(layers: [Layer], step_count: Int) -> Bool {
  (every layer in layers { layer.start < layer.end <= step_count })
    and (every i in 1..layers.size { layers[i].start == layers[i - 1].end })
    and if layers.is_empty() {
      step_count == 0
    } else {
      layers[0].start == 0 and layers[layers.size - 1].end == step_count
    }
}

// These are its layers, from the top.
pub spec fn Layout.has_layers(self, layers: [Layer]) -> Bool {
  covers_all(layers, @steps.size) and every layer in layers {
    every at in layer.start..layer.end { @opens_layer[at] == (at == layer.start) }
  }
}

pub fn Layout.layers(self) -> List<Layer> {
  claim @has_layers(result)

  var layers = List<Layer>()
  for at, opens in @opens_layer {
    if opens {
      layers.push(Layer { start: at, end: at + 1 })
    } else {
      layers[layers.size - 1].end = at + 1
    }
  }

  layers
}

// Returns the index of the layer that holds the step at this position.
pub fn Layout.layer_index(self, at: Size) -> Size { @opens_layer[1..at + 1].count(opens => opens) }

pub fn Layout.steps_in(self, layer: Layer) -> [Frozen<Step>] { @steps[layer.start..layer.end] }

// Two neighboring runs of steps that are to change places: `start..middle` and `middle..end`. If
// they're whole layers, they take their grouping with them.
pub data Swap { start: Size, middle: Size, end: Size, moves_layers: Bool = false }
  where start < middle < end

// Where the step at this position goes.
pub spec fn Swap.destination(self, at: Int) -> Int {
  if @start <= at < @middle {
    at + @end - @middle
  } else if @middle <= at < @end {
    at - @middle + @start
  } else {
    at
  }
}

pub fn Layout.swapped(self, swap: Swap) -> Layout {
  require swap.end <= @steps.size
  require not swap.moves_layers or @opens_layer[swap.middle]

  claim every at, step in @steps { identical(result.steps[swap.destination(at)], step) }

  Layout {
    steps: swap.apply_to(@steps),
    opens_layer: if swap.moves_layers { swap.apply_to(@opens_layer) } else { @opens_layer },
  }
}

fn Swap.apply_to<T: Copy + Owned>(self, items: [T]) -> List<T> {
  items[..@start] + items[@middle..@end] + items[@start..@middle] + items[@end..]
}

// Puts a boundary between layers just above this step, or takes it away.
pub fn Layout.set_boundary(edit self, at: Size, is_boundary: Bool) {
  require 0 < at < @steps.size

  @opens_layer[at] = is_boundary
}
