import ./analysis { Analysis }
import ./blocks
import ./plan

const steps = """
  step Base
    takes 1s
    adds /lib/ssl 1000 1.0
  layer
  step Tools
    takes 20s
    adds /tools 200
  step App
    takes 300s
    reads src/app /lib/ssl
    adds /tmp/cache 7
    deletes /tmp
  layer
  step Upgrade
    takes 4000s
    adds /lib/ssl 30 1.1
  """

// Returns the first layer that's rebuilt, the seconds and the bytes.
fn charged_for(detail: Str) -> (Size, Int, Int) {
  parsed = plan.parse("{steps}\npatch P\n{detail}")
  layout = parsed.outline.layout
  charged = charge(layout.steps, shipping.shipments(layout, Set()), parsed.updates.value[0])
    else panic("it changes nothing")
  (charged.first_layer, charged.cost.ms / 1000, charged.cost.bytes)
}

test "a change rebuilds the whole of its layer, and every later one" {
  expect charged_for("reruns App") == (1, 4320, 230)
  expect charged_for("reruns Upgrade") == (2, 4000, 30)
}

test "a change to a file reruns each step that adds it, and the first of them decides" {
  expect charged_for("changes {each("/lib/ssl", "/lib")}") == (0, 4321, 1230)
  expect charged_for("reruns Upgrade\nchanges /tools") == (1, 4320, 230)
  expect charged_for("changes /tmp/cache") == (1, 4320, 230)
}

test "an update changes the steps of all its lines, and of every path on a line" {
  details = each(
    "changes /tools src/app\nreruns Upgrade",
    "reruns Upgrade\nchanges /tools\nchanges src/app",
    "reruns Tools\nreruns App\nreruns Upgrade",
  )

  update = plan.parse("{steps}\npatch P\n{details}").updates.value[0]
  expect update.changed_steps == Set.of(["Tools", "App", "Upgrade"])
}

test "a change to a source reruns the steps that read it, or a folder around or inside it" {
  expect charged_for("changes {each("src/app", "src/app/a/b.c", "src")}") == (1, 4320, 230)
  expect charged_for("changes src/apple") fails blocks.Mistake { .. }
}

// Returns the cost of the patch to a Node app, whose first step reads these paths on line 3.
fn package_patch(reads: Str, changes: Str = "package-lock.json") -> Cost {
  parsed = plan.parse("""
    step Copy the manifests
      takes 1s
      reads {reads}
      adds /app/package.json 2kB
    layer
    step Install packages
      takes 90s
      reads /app/package.json
      adds /app/node_modules 200MB
    layer
    step Copy the app
      takes 2s
      reads src package-lock.json
      adds /app/src 4MB
    patch Update a package
      changes {changes}
    """)

  Analysis.new(parsed.outline.layout, parsed).totals.history
}

const whole_app = Cost { ms: 93_000, bytes: 204_002_000 }
const last_layer = Cost { ms: 2000, bytes: 4_000_000 }

test "a pattern is refused, since it would make a patch look cheap" {
  expect package_patch("package*.json") fails blocks.Mistake { line: 3, .. }
  expect package_patch("package.json package-lock.json") == whole_app
  expect package_patch("pages/[id].js") == last_layer
}

test ". is the folder of every source, and covers nothing in the image" {
  top = each(".", "./")
  expect package_patch(top, each("package-lock.json", ".", "./", "README.md")) == whole_app
  expect package_patch("package.json", top) == whole_app
  expect package_patch(top, "/app/src") == last_layer
  expect package_patch("/") fails blocks.Mistake { line: 3, .. }
}
