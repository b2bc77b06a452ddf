// Compares what `h` leaves out of a report with the model.
import ../amounts { format_size }
import ../analysis { Analysis }
import ../lines { Line }
import ../model { Hidden, Place, next_writer }
import ../plan
import ../reports
import ./plans { Sketch, build, plan_of }

fn Hidden.is_told_by(self, text: Str) -> Bool {
  text.starts_with("{@file.path} (")
    and (text.contains("ships in layer {@layer + 1},") or not text.contains("ships in layer"))
}

fn expect_left_out(report: [Line], whole: [Line], hidden: [Hidden]) {
  remaining = whole.filter(line => not hidden.any(each => each.is_told_by(line.text)))
  expect remaining.size == whole.size - hidden.size
  if hidden.is_empty() {
    expect report == remaining
    return
  }

  count = if hidden.size == 1 { "1 file" } else { "{hidden.size} files" }
  total = format_size(hidden.sum(each => each.bytes))
  expect report.size == remaining.size + 1 and report[..remaining.size] == remaining
  expect report[remaining.size].text == "Hidden: {count} under 1 MB, {total} in all."
}

test "what's hidden from Leftovers and each layer's details agrees with the model" (
  sketches: List<Sketch>,
  private: List<Place>,
) {
  // With these, drawn sizes fall on both sides of 1 MB, and on 999,999 and 1,000,000 bytes.
  unit = each(8000, 999_999, 1_000_000)
  model = plan_of(build([], sketches.first_items(8)), private.first_items(2))
  opened = plan.parse(model.text(unit))
  (layout, layers) = (opened.outline.layout, model.layers)
  shipments = Analysis.new(layout, opened).shipments

  var leftovers = List<Hidden>()
  for index in 0..layers.size {
    small = model.hidden(index, unit)
    expect_left_out(
      reports.layer_details(layout, shipments[index], index, hides_small: true),
      reports.layer_details(layout, shipments[index], index, hides_small: false),
      small,
    )

    leftovers.append(small.filter(each => next_writer(layers, index, each.file) is not none))
  }

  expect_left_out(
    reports.leftovers(layout, shipments, hides_small: true),
    reports.leftovers(layout, shipments, hides_small: false),
    leftovers,
  )
}
