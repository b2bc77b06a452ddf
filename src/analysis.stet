// All that the screen says about one layout, worked out once for each change.
import ./history { Charge, Cost }
import ./layout { Layout }
import ./plan { Plan }
import ./shipping { Shipment }

pub data Totals { history: Cost, image_bytes: Int, lingering_bytes: Int, exposed_files: Int }

pub data Analysis {
  shipments: List<Shipment>,
  // One for each update of the plan.
  charges: List<Charge>,
  totals: Totals,
}

// The layout is one of this plan's steps.
pub fn Analysis.new(layout: Layout, plan: Plan) -> Analysis {
  shipments = shipping.shipments(layout, plan.private.value)
  charges = plan.updates.value.map(update => {
    history.charge(layout.steps, shipments, update)
      else panic("a plan's updates each change a step")
  })

  totals = Totals {
    history: history.total(charges),
    image_bytes: shipments.sum(shipment => shipment.bytes),
    lingering_bytes: shipments.sum(shipment => shipment.lingering_bytes),
    exposed_files: Set.of(shipments.flat_map(shipment => copy shipment.exposed)).size,
  }

  Analysis { shipments, charges, totals }
}

// Returns whether the step at this position adds a private file that its layer ships.
pub fn Analysis.exposes(self, layout: Layout, at: Size) -> Bool {
  @shipments[layout.layer_index(at)].exposed.any(path => layout.steps[at].adds.has(path))
}
