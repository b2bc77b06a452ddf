// The state of the interface, and what the user can do to it. Nothing here knows about the screen.
import ./layout { Layout }
import ./plan { Plan }

// A row of the outline: a layer's heading by the layer's index, or a step by its position.
pub type Row = layer(Size) | step(Size)

pub type App { pub readonly layout: Layout, pub selected: Size = 0 }

pub fn App.new(plan: Plan) -> App { App { layout: plan.outline.layout } }

pub fn App.rows(self) -> List<Row> {
  var rows = List<Row>()
  for index, layer in @layout.layers() {
    rows.push(:layer(index))
    for at in layer.start..layer.end { rows.push(:step(at)) }
  }

  rows
}
