import ./plan
import ./samples { with_breaks }

fn shipped_by(lines: Str) -> List<Shipment> {
  shipments(plan.parse(with_breaks(lines)).outline.layout, Set.of(["/key"]))
}

const add_key = "step Add;takes 1s;adds /key 10;adds /app 5"
const delete_key = "step Delete;takes 1s;deletes /key"
const replace_key = "step Replace;takes 1s;adds /key 1"

test "a file that a later layer deletes is still shipped" {
  shipped = shipped_by("{add_key};layer;{delete_key}")
  expect shipped.map(layer => (layer.bytes, layer.lingering_bytes)) == [(15, 10), (0, 0)]
  expect shipped[0].exposed == ["/key"] and shipped[1].exposed.is_empty()
}

test "a file that its own layer deletes isn't shipped" {
  shipped = shipped_by("{add_key};{delete_key}")
  expect shipped.map(layer => (layer.bytes, layer.lingering_bytes)) == [(5, 0)]
  expect shipped[0].exposed.is_empty()
}

test "a file that a later layer replaces is shipped twice" {
  shipped = shipped_by("{add_key};layer;{replace_key}")
  expect shipped.map(layer => (layer.bytes, layer.lingering_bytes)) == [(15, 10), (1, 0)]
  expect shipped.all(layer => layer.exposed == ["/key"])
}

test "a file that lingers is blamed on the first later step to write it" {
  shipped = shipped_by("{add_key};layer;{delete_key};{each("layer", "")};{replace_key}")
  expect shipped[0].lingering.get("/key") == 1
}
