import ./amounts { format_size, format_time }
import ./plan
import ./samples { example, with_breaks }

// Each step is in a layer of its own, after the base's.
fn based(text: Str) -> Plan {
  lines = "step Base; takes 10s; adds /os 100MB; {text}".replace("step ", "layer;step ")
  plan.parse(with_breaks(lines))
}

// A bar is a boundary between layers.
fn Suggestion.sketch(self) -> Text {
  layout = @plan.outline.layout
  layout.layers().map(layer => layout.steps_in(layer).map(step => step.name).join(", ")).join(" | ")
}

// The rebuilding, the patches' rebuilding, the downloads and the image.
fn amounts_of(totals: Totals) -> Text {
  times = "{format_time(totals.history.ms)}, {format_time(totals.patch_ms)}"
  "{times}, {format_size(totals.history.bytes)}, {format_size(totals.image_bytes)}"
}

fn totals_of(plan: Plan) -> Totals { Analysis.new(plan.outline.layout, plan).totals }

fn is_left_as_it_is(plan: Plan) -> Bool { suggest(plan).all(each => each.is_present) }

test "the example plan has three different suggestions" {
  suggested = suggest(plan.parse(example))
  expect suggested.map(each => amounts_of(each.totals)) == [
    "1h 27m, 50m 46s, 712.0 MB, 305.0 MB",
    "56m 10s, 34m 58s, 1.3 GB, 665.0 MB",
    "56m 25s, 32m 33s, 1.4 GB, 665.0 MB",
  ]

  expect suggested[0].sketch().split_text(" | ") == [
    "Unpack Debian",
    "Install fonts and locales",
    "Install nginx",
    "Install OpenSSL",
    "Copy the app's source, Copy the deploy key, Install the compiler, Fetch private packages, "
      + "Compile the server, Remove the deploy key, Remove the build tools",
    "Harden nginx",
  ]
}

const app_steps = "step App; takes 2s; reads src; adds /app 4MB; step Packages; takes 90s; reads lock; adds /deps 200MB;"

const app_history = "update U; changes src;".repeat(3) + "patch P; changes lock;"

test "what changes often goes last, unless patches come first" {
  listed = based(app_steps + app_history)
  expect amounts_of(totals_of(listed)) == "6m 06s, 1m 30s, 812.0 MB, 304.0 MB"

  suggested = suggest(listed)
  for each in suggested[..2] {
    expect each.sketch() == "Base | Packages | App" and not each.is_present
    expect amounts_of(each.totals) == "1m 38s, 1m 32s, 216.0 MB, 304.0 MB"
  }

  expect suggested[2].is_present
}

test "the base stays first, however often it's patched" {
  listed = based(app_steps + app_history + "patch B; reruns Base;".repeat(5))
  expect suggest(listed).all(each => each.sketch().starts_with("Base | "))
}

test "with no history, nothing is disturbed" { expect is_left_as_it_is(based(app_steps)) }

const key_steps = "private /key; step Key; takes 1s; adds /key 3kB;"
  + "step Fetch; takes 90s; reads /key; adds /deps 200MB;"
  + "step Build; takes 10s; reads src /key; adds /app 4MB; update U; changes src;"

test "no private file lingers, whatever that costs" {
  listed = based(key_steps + "step Remove; takes 1s; deletes /key")
  present = totals_of(listed)
  expect amounts_of(present).starts_with("11s, 0s, 4.0 MB") and present.exposed_files == 1
  for each in suggest(listed) {
    expect each.sketch() == "Base | Key, Fetch, Build, Remove" and each.totals.exposed_files == 0
    expect amounts_of(each.totals).starts_with("1m 42s, 0s, 204.0 MB")
  }
}

test "a private file that nothing deletes or replaces is left in the final image" {
  expect is_left_as_it_is(based(key_steps))
}

test "a private file is replaced in the layer that adds it" {
  listed = based(
    "private /etc/shadow; step Users; takes 1s; adds /etc/shadow 2kB real;"
      + "step Tools; takes 5s; adds /tools 9MB;"
      + "step Scrub; takes 1s; adds /etc/shadow 1kB blank; patch P; reruns Tools"
  )

  for each in suggest(listed) {
    expect each.sketch() == "Base | Users, Scrub | Tools"
    expect amounts_of(each.totals) == "5s, 5s, 9.0 MB, 109.0 MB"
    expect each.totals.exposed_files == 1 and each.totals.lingering_bytes == 0
  }
}

test "of two steps that delete a private file, the cheaper one joins its layer" {
  listed = based(
    "private /key; step Key; takes 1s; adds /key 3kB; step Slow; takes 9s; deletes /key;"
      + "step Quick; takes 1s; deletes /key; patch P; reruns Slow"
  )

  expect suggest(listed).all(each => each.sketch() == "Base | Key, Quick | Slow")
}

fn nginx_plan(installed: Str, ending: Str) -> Plan {
  based(
    "step Install; takes 40s; adds {installed} 20kB; {ending};"
      + "step Harden; takes 2s; adds /etc/nginx/nginx.conf 3kB; {ending}; patch P; reruns Install"
  )
}

test "a step doesn't pass one that adds a folder around its file" {
  listed = nginx_plan("/etc/nginx", "")
  expect is_left_as_it_is(listed) and totals_of(listed).history.ms == 42_000
}

test "steps in different folders pass each other, even if both add and delete one file" {
  for each in suggest(nginx_plan("/opt/nginx", each("", "adds /tmp/x 1MB; deletes /tmp"))) {
    expect each.sketch() == "Base | Harden | Install" and each.totals.history.ms == 40_000
  }
}

// Each step is patched once less than the one above it.
fn staircase(count: Size) -> Plan {
  steps = List.filled_by(count, i => {
    "step S{i + 1}; takes 1s; reads src/{i + 1}; adds /out/{i + 1} 1MB;"
      + "patch P; changes src/{i + 1};".repeat(count - i)
  })

  based(steps.join(""))
}

test "thirty steps are turned upside down" {
  listed = staircase(30)
  expect amounts_of(totals_of(listed)).starts_with("2h 37m, 2h 37m, 9.5 GB")
  for each in suggest(listed) {
    expect each.sketch() == "Base | " + List.filled_by(30, i => "S{30 - i}").join(" | ")
    expect amounts_of(each.totals).starts_with("1h 22m, 1h 22m, 5.0 GB")
  }
}

test "suggestions are sure to be the best for up to 14 steps" {
  expect are_best(staircase(13)) and not are_best(staircase(14))
}

test "the largest amounts that a plan may have don't overflow" {
  steps = List.filled_by(each(2, 16), i => "step S{i}; takes 1000000000h; adds /f{i % 2} 30000TB;")
  listed = based(steps.join("") + "patch P; reruns S1;".repeat(16))
  expect suggest(listed)[0].totals.history.bytes <= totals_of(listed).history.bytes
}
