// The steps of a build.

pub data Step { name: Text, ms: Size }

// Orders share their steps, since a step may list thousands of files.
pub type Steps = List<Frozen<Step>>

pub fn build_ms(steps: [Frozen<Step>]) -> Int {
  claim result == steps.sum(step => step.ms)

  steps.sum(step => step.ms)
}
