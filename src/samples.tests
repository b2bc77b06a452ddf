// What the tests share for writing plans.

pub const example: Str = embed "../examples/web-server.plan"

// In a test's plan, `;` stands for a line break.
pub fn with_breaks(text: Str) -> Text { text.replace(";", "\n") }

pub const two_steps = "step A\ntakes 1s\nstep B\ntakes 2s"

// A plan in which Build reads a folder that two steps fill. Each of these parts is a layer.
pub const copy_app = "step Copy the app\ntakes 2s\nreads src\nadds /app 4MB"

pub const install =
  "step Install packages\ntakes 90s\nreads package-lock.json\nadds /app/node_modules 200MB"

pub const build = "step Build\ntakes 60s\nreads /app\nadds /app/dist 10MB"
pub const write_config = "step Write config\ntakes 1s\nadds /app/config.yml 1kB"
pub const remove_packages = "step Remove packages\ntakes 1s\ndeletes /app/node_modules"

pub fn app_plan(layers: [Str]) -> Text {
  layers.join("\nlayer\n") + "\npatch Update a package\nchanges package-lock.json\n"
}
