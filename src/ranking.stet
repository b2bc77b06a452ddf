// What each suggestion aims for, and how two arrangements of the same steps are compared.

pub table Goal | title: Str {
  downloads    | "Least downloading, then least rebuilding"
  rebuilding   | "Least rebuilding, then least downloading"
  patches      | "Fastest security patches, then as 2"
}

// Puts a value for each of the history's three costs in the order in which they matter to this
// goal. A cost that doesn't matter to it is left out, and the last one is repeated.
pub fn Goal.priorities<T: Copy>(self, patch_ms: T, ms: T, bytes: T) -> (T, T, T) {
  match self {
    :downloads => (bytes, ms, ms)
    :rebuilding => (ms, bytes, bytes)
    :patches => (patch_ms, ms, bytes)
  }
}

// What a layer adds to the totals, or the sum of that for several layers.
pub data Score {
  patch_ms: Int = 0,
  ms: Int = 0,
  bytes: Int = 0,
  image_bytes: Int = 0,
  disturbed_pairs: Int = 0,
}

// How many updates rebuild a layer, and how many of those are security patches.
pub data Runs { updates: Int, patches: Int }

pub fn Score.of_layer(runs: Runs, ms: Int, bytes: Int, disturbed_pairs: Int) -> Score {
  Score {
    patch_ms: runs.patches * ms,
    ms: runs.updates * ms,
    bytes: runs.updates * bytes,
    image_bytes: bytes,
    disturbed_pairs,
  }
}

pub fn Score.plus(self, other: Score) -> Score {
  Score {
    patch_ms: @patch_ms + other.patch_ms,
    ms: @ms + other.ms,
    bytes: @bytes + other.bytes,
    image_bytes: @image_bytes + other.image_bytes,
    disturbed_pairs: @disturbed_pairs + other.disturbed_pairs,
  }
}

pub fn Goal.prefers(self, score: Score, other: Score) -> Bool { @rank(score) < @rank(other) }

fn Goal.rank(self, score: Score) -> ((Int, Int, Int), Int, Int) {
  (@priorities(score.patch_ms, score.ms, score.bytes), score.image_bytes, score.disturbed_pairs)
}
