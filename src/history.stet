// Replays a history of updates against a layout, to see what each would have cost.
import ./image { Step }
import ./layout { covers_all }
import ./shipping { Shipment }

pub data Update {
  title: Text,
  is_security_patch: Bool,
  // The names of the steps that it changes.
  changed_steps: Set<Text>,
}

// The time spent rebuilding, and the bytes that one server then downloads.
pub data Cost { ms: Int, bytes: Int }

pub data Charge { first_layer: Size, cost: Cost }

spec fn is_cost_from(cost: Cost, steps: [Frozen<Step>], shipments: [Shipment], index: Int) -> Bool {
  0 <= index < shipments.size
    and shipments[index].layer.start <= steps.size
    and cost.ms == steps[shipments[index].layer.start..].sum(step => step.ms)
    and cost.bytes == shipments[index..].sum(shipment => shipment.bytes)
}

// An update is charged from the first layer that has a changed step, to the end.
pub spec fn is_charge(
  charged: Charge,
  steps: [Frozen<Step>],
  shipments: [Shipment],
  update: Update,
) -> Bool {
  layer = shipments.get(charged.first_layer)?.layer else return false
  layer.start < layer.end <= steps.size
    and steps[layer.start..layer.end].any(step => update.changed_steps.has(step.name))
    and not steps[..layer.start].any(step => update.changed_steps.has(step.name))
    and is_cost_from(charged.cost, steps, shipments, charged.first_layer)
}

// What it costs to rebuild the layer with this index, and so every layer after it.
pub fn cost_from(steps: [Frozen<Step>], shipments: [Shipment], index: Size) -> Cost {
  claim is_cost_from(result, steps, shipments, index)

  Cost {
    ms: image.build_ms(steps[shipments[index].layer.start..]),
    bytes: shipments[index..].sum(shipment => shipment.bytes),
  }
}

// Returns none if the update changes none of these steps.
pub fn charge(steps: [Frozen<Step>], shipments: [Shipment], update: Update) -> Charge? {
  proved require covers_all(shipments.map(shipment => shipment.layer), steps.size)

  claim (result is not none) == steps.any(step => update.changed_steps.has(step.name))
  claim if result is some(charged) { is_charge(charged, steps, shipments, update) }

  // The harm: an order never looks cheaper than running a changed step and all that follow it.
  claim every at in 0..steps.size {
    if update.changed_steps.has(steps[at].name) {
      result is some(charged) and charged.cost.ms >= steps[at..].sum(step => step.ms)
    }
  }

  first_changed = try steps.find_where(step => update.changed_steps.has(step.name))
  first_layer = shipments.find_where(shipment => {
    shipment.layer.start <= first_changed < shipment.layer.end
  }) else panic("every step is in a layer")

  Charge { first_layer, cost: cost_from(steps, shipments, first_layer) }
}

pub spec fn is_total(cost: Cost, charges: [Charge]) -> Bool {
  cost.ms == charges.sum(each => each.cost.ms)
    and cost.bytes == charges.sum(each => each.cost.bytes)
}

pub fn total(charges: [Charge]) -> Cost {
  claim is_total(result, charges)

  Cost { ms: charges.sum(each => each.cost.ms), bytes: charges.sum(each => each.cost.bytes) }
}

pub spec fn is_patch_total(ms: Int, updates: [Update], charges: [Charge]) -> Bool {
  charges.size == updates.size
    and ms == range_list(0, updates.size).sum(i => {
      if updates[i].is_security_patch { charges[i].cost.ms } else { 0 }
    })
}

// Returns the time spent rebuilding for security patches. There's a charge for each update.
pub fn patch_total(updates: [Update], charges: [Charge]) -> Int {
  require charges.size == updates.size

  claim is_patch_total(result, updates, charges)

  var ms = 0
  for i, update in updates {
    if update.is_security_patch { ms += charges[i].cost.ms }
  }

  ms
}
