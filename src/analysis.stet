// All that the screen says about one layout, worked out once for each change.
import ./history { Charge, Cost, Update }
import ./image { content_after }
import ./layout { Layout }
import ./plan { Plan }
import ./shipping { Shipment }

pub data Totals {
  history: Cost,
  // The part of the history's rebuilding that's for security patches.
  patch_ms: Int,
  image_bytes: Int,
  lingering_bytes: Int,
  exposed_files: Int,
}

pub data Analysis {
  shipments: List<Shipment>,
  // One for each update of the plan.
  charges: List<Charge>,
  totals: Totals,
}

spec fn Totals.add_up(self, shipments: [Shipment], charges: [Charge]) -> Bool {
  history.is_total(@history, charges)
    and @image_bytes == shipments.sum(shipment => shipment.bytes)
    and @lingering_bytes == shipments.sum(shipment => shipment.lingering_bytes)
    // A private file counts once, however many layers ship it.
    and any exposed: Set<Text> {
      @exposed_files == exposed.size and every path: Text {
        exposed.has(path) == any shipment in shipments { shipment.exposed.has(path) }
      }
    }
}

pub spec fn Analysis.is_of(self, layout: Layout, private: Set<Text>, updates: [Update]) -> Bool {
  shipping.are_shipments(@shipments, layout, private)
    and @charges.size == updates.size
    and (every i, update in updates {
      history.is_charge(@charges[i], layout.steps, @shipments, update)
    })
    and @totals.add_up(@shipments, @charges)
    and history.is_patch_total(@totals.patch_ms, updates, @charges)
}

// The layout is one of this plan's steps.
pub fn Analysis.new(layout: Layout, plan: Plan) -> Analysis {
  claim result.is_of(layout, plan.private.value, plan.updates.value)
  claim result.shipments.map(shipment => shipment.layer) == layout.layers()

  // The harm: it never counts no private files when one can be unpacked from the image.
  claim every shipment in result.shipments {
    every path in plan.private.value {
      if content_after(layout.steps[..shipment.layer.end], path) is not none {
        result.totals.exposed_files > 0
      }
    }
  }

  shipments = shipping.shipments(layout, plan.private.value)
  charges = plan.updates.value.map(update => {
    history.charge(layout.steps, shipments, update)
      else panic("a plan's updates each change a step")
  })

  totals = Totals {
    history: history.total(charges),
    patch_ms: history.patch_total(plan.updates.value, charges),
    image_bytes: shipments.sum(shipment => shipment.bytes),
    lingering_bytes: shipments.sum(shipment => shipment.lingering_bytes),
    exposed_files: Set.of(shipments.flat_map(shipment => copy shipment.exposed)).size,
  }

  // Without this step, the proof takes a long search.
  prove totals.add_up(shipments, charges)

  Analysis { shipments, charges, totals }
}

// Returns whether the step at this position adds a private file that its layer ships.
pub fn Analysis.exposes(self, layout: Layout, at: Size) -> Bool {
  @shipments[layout.layer_index(at)].exposed.any(path => layout.steps[at].adds.has(path))
}

pub fn Analysis.final_private_files(self) -> Int {
  @shipments.sum(shipment => shipment.exposed.count(path => not shipment.lingering.has(path)))
}
