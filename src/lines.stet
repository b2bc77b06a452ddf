// A line of text for the screen, with the tone to draw it in.

// How much attention a line calls for.
pub type Tone = plain | heading | muted | good | warning | alarm

pub data Line { text: Text, tone: Tone = :plain }

// The tone for a cost that has gone from `before` to `now`.
pub fn trend(before: Int, now: Int) -> Tone {
  if now < before { :good } else if now > before { :warning } else { :plain }
}
