// All that the screen says about one layout, worked out once for each change.
import ./layout { Layout }
import ./plan { Plan }
import ./shipping { Shipment }

pub data Totals { image_bytes: Int, lingering_bytes: Int, exposed_files: Int }

pub data Analysis { shipments: List<Shipment>, totals: Totals }

// The layout is one of this plan's steps.
pub fn Analysis.new(layout: Layout, plan: Plan) -> Analysis {
  shipments = shipping.shipments(layout, plan.private.value)
  totals = Totals {
    image_bytes: shipments.sum(shipment => shipment.bytes),
    lingering_bytes: shipments.sum(shipment => shipment.lingering_bytes),
    exposed_files: Set.of(shipments.flat_map(shipment => copy shipment.exposed)).size,
  }

  Analysis { shipments, totals }
}

// Returns whether the step at this position adds a private file that its layer ships.
pub fn Analysis.exposes(self, layout: Layout, at: Size) -> Bool {
  @shipments[layout.layer_index(at)].exposed.any(path => layout.steps[at].adds.has(path))
}
