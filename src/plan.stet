// Reads a plan from its text. README.md describes the format.
import ./amounts
import ./blocks { Block }
import ./image { Step }
import ./layout { Layout }

pub data Plan { layout: Layout }

// Fails with a `blocks.Mistake`.
pub fn parse(text: Str) -> Plan {
  var layout = Layout.new(), names = Set<Text>(), opens_layer = false
  for block in blocks.split(text) {
    match block.kind {
      :layer => {
        check_layer(block)
        opens_layer = true
      }
      :step => {
        step = parse_step(block)
        if names.has(step.name) { fail block.heading.mistake("another step has this name") }
        names.add(step.name)
        layout.push(Frozen.of(step), opens_layer)
        opens_layer = false
      }
    }
  }

  Plan { layout }
}

fn check_layer(block: Block) {
  if not block.heading.rest.is_empty() {
    fail block.heading.mistake("layers are numbered for you, so write just `layer`")
  }

  if block.details.first() is some(line) { fail line.mistake("expected a step") }
}

fn parse_step(block: Block) -> Step {
  if block.heading.rest.is_empty() { fail block.heading.mistake("a step needs a name") }

  var ms: Size? = none
  for line in block.details {
    match line.keyword {
      "takes" => {
        if ms is not none { fail line.mistake("this step already has a duration") }
        ms = amounts.parse_time(line.rest)
          else fail line.mistake("expected a duration, such as 40s or 2m30s")
      }
      else => fail line.mistake("expected takes")
    }
  }

  Step {
    name: block.heading.rest,
    ms: ms else fail block.heading.mistake("this step needs a duration, such as `takes 40s`"),
  }
}
