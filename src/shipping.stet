// What each layer ships. A layer can't take anything out of the layers before it, so a file that it
// deletes or replaces is still shipped. Such a file *lingers*.
import ./image { Files, Step, content_after }
import ./layout { Layer, Layout, covers_all }

pub data Shipment {
  layer: Layer,
  files: Files,
  bytes: Int,
  // For each file that lingers, the position of the first step to delete or replace it.
  lingering: Map<Text, Size>,
  lingering_bytes: Int,
  // The private files among `files`.
  exposed: List<Text>,
}

spec fn is_written_from(steps: [Frozen<Step>], start: Int, path: Text) -> Bool {
  any at in start..steps.size { steps[at].writes(path) }
}

// The step at this position is the first from `start` on to add or delete the path.
spec fn is_next_write(steps: [Frozen<Step>], start: Int, path: Text, at: Int) -> Bool {
  0 <= start <= at < steps.size
    and steps[at].writes(path)
    and every earlier in start..at { not steps[earlier].writes(path) }
}

// `next_write` has each path that's written from `start` on, with the first step to write it.
spec fn are_next_writes(next_write: Map<Text, Size>, steps: [Frozen<Step>], start: Int) -> Bool {
  every path: Text {
    if next_write.get(path) is some(at) {
      is_next_write(steps, start, path, at)
    } else {
      not is_written_from(steps, start, path)
    }
  }
}

// What a layer ships depends on its own steps alone, and all of it counts, whatever comes later.
spec fn is_shipment(shipment: Shipment, steps: [Frozen<Step>], private: Set<Text>) -> Bool {
  Shipment { layer, files, bytes, lingering, lingering_bytes, exposed } = shipment
  layer.start < layer.end <= steps.size
    and bytes == files.values().sum(content => content.bytes)
    and (every path: Text {
      files.get(path) == content_after(steps[layer.start..layer.end], path)
    })
    and (every path: Text { exposed.has(path) == (files.has(path) and private.has(path)) })
    and (every path: Text {
      lingering.has(path) == (files.has(path) and is_written_from(steps, layer.end, path))
    })
    and (every path, at in lingering { is_next_write(steps, layer.end, path, at) })
    and lingering_bytes == lingering.keys().sum(path => files.get(path)?.bytes else 0)
}

// Someone who has the image can unpack it as far as any layer. Each private file that they'd find
// there is exposed in that layer or an earlier one.
spec fn is_exposed_if_present(
  shipped: [Shipment],
  steps: [Frozen<Step>],
  private: Set<Text>,
  index: Int,
  path: Text,
) -> Bool {
  if private.has(path) and content_after(steps[..shipped[index].layer.end], path) is not none {
    any i in 0..index + 1 { shipped[i].exposed.has(path) }
  } else {
    true
  }
}

// There's a true shipment for each layer, and between them they miss no private file.
pub spec fn are_shipments(shipped: [Shipment], layout: Layout, private: Set<Text>) -> Bool {
  layout.has_layers(shipped.map(shipment => shipment.layer))
    and (every shipment in shipped { is_shipment(shipment, layout.steps, private) })
    and every index in 0..shipped.size {
      every path: Text {
        is_exposed_if_present(shipped, layout.steps, private, index, path)
      }
    }
}

// Returns a shipment for each layer.
pub fn shipments(layout: Layout, private: Set<Text>) -> List<Shipment> {
  claim result.map(shipment => shipment.layer) == layout.layers()
  claim are_shipments(result, layout, private)

  // Going from the last layer to the first, this has the earliest later step to write each path.
  var next_write = Map<Text, Size>(), shipped = List<Shipment>()
  layers = layout.layers()
  for index, layer in reverse layers {
    invariant shipped.map(shipment => shipment.layer) == layers[index..]
    invariant every shipment in shipped { is_shipment(shipment, layout.steps, private) }
    invariant index == 0 or are_next_writes(next_write, layout.steps, layers[index - 1].end)

    shipped.insert(0, ship(layout.steps, layer, next_write, private))
    note_writes(edit next_write, layout.steps, layer)
  }

  prove every index in 0..shipped.size {
    every path: Text {
      is_exposed_if_present(shipped, layout.steps, private, index, path)
    }
  } by {
    is_found_by(shipped, layout.steps, private, index, path)
  }

  shipped
}

fn ship(
  steps: [Frozen<Step>],
  layer: Layer,
  next_write: Map<Text, Size>,
  private: Set<Text>,
) -> Shipment {
  proved require layer.start < layer.end <= steps.size
  proved require are_next_writes(next_write, steps, layer.end)

  claim result.layer == layer and is_shipment(result, steps, private)

  files = image.files_after(steps[layer.start..layer.end])
  var lingering = Map<Text, Size>()
  for path, _ in files {
    if next_write.get(path) is some(at) { lingering[path] = at }
  }

  bytes = files.values().sum(content => content.bytes)
  lingering_bytes = lingering.keys().sum(path => files[path].bytes)
  exposed = files.keys().filter(path => private.has(path))
  Shipment { layer, files, bytes, lingering, lingering_bytes, exposed }
}

fn note_writes(edit next_write: Map<Text, Size>, steps: [Frozen<Step>], layer: Layer) {
  proved require layer.start < layer.end <= steps.size
  proved require are_next_writes(next_write, steps, layer.end)

  claim are_next_writes(next_write, steps, layer.start)

  for at in reverse layer.start..layer.end {
    // Going upward, an earlier writer replaces a later one.
    invariant are_next_writes(next_write, steps, at)

    spec later = next_write
    for path, _ in steps[at].adds { next_write[path] = at }
    for path in steps[at].deletes { next_write[path] = at }

    // Without this step, the proof takes a long search.
    prove every path: Text {
      if steps[at].writes(path) {
        next_write.get(path) == at
      } else {
        next_write.get(path) == later.get(path)
      }
    }
  }
}

// None of these layers ships a private file that a later step deletes or replaces.
pub spec fn have_no_private_leftover(
  layers: [Layer],
  steps: [Frozen<Step>],
  private: Set<Text>,
) -> Bool {
  every layer in layers {
    layer.start <= layer.end <= steps.size and every path in private {
      content_after(steps[layer.start..layer.end], path) is none
        or not is_written_from(steps, layer.end, path)
    }
  }
}

pub fn has_private_leftover(shipped: [Shipment]) -> Bool {
  claim every layout: Layout {
    every private: Set<Text> {
      if not result and are_shipments(shipped, layout, private) {
        have_no_private_leftover(shipped.map(shipment => shipment.layer), layout.steps, private)
      }
    }
  }

  shipped.any(shipment => shipment.exposed.any(path => shipment.lingering.has(path)))
}

proof fn is_found_by(
  shipped: [Shipment],
  steps: [Frozen<Step>],
  private: Set<Text>,
  index: Int,
  path: Text,
) {
  require 0 <= index < shipped.size
  require covers_all(shipped.map(shipment => shipment.layer), steps.size)
  require every shipment in shipped { is_shipment(shipment, steps, private) }

  claim is_exposed_if_present(shipped, steps, private, index, path)

  layer = shipped[index].layer
  came_from_a_part(steps, layer.start, layer.end, path)
  if index > 0 { is_found_by(shipped, steps, private, index - 1, path) }
}

proof fn came_from_a_part(steps: [Frozen<Step>], start: Int, end: Int, path: Text) {
  require 0 <= start <= end <= steps.size

  claim content_after(steps[..end], path) is none
    or content_after(steps[start..end], path) is not none
    or content_after(steps[..start], path) is not none

  if start < end and not steps[end - 1].adds.has(path) {
    came_from_a_part(steps, start, end - 1, path)
  }
}
