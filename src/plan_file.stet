// The file that a plan is kept in.
import io

// `contents` is what the file held when it was last read or saved, and none if it was missing.
pub type PlanFile { pub readonly path: Path, pub readonly contents: Frozen<Text?> }

pub fn PlanFile.open(path: Path) -> PlanFile {
  text: Text? = (some(io.read_text(path))) catch io.Error { reason: :missing, .. } { none }
  PlanFile { path, contents: Frozen.of(text) }
}

// Another program has changed the file since it was read.
pub data ChangedOnDisk {}

// Replaces the whole file or leaves it alone. Fails with `ChangedOnDisk` or an `io.Error`.
pub fn PlanFile.save(edit self, take text: Text, may_overwrite: Bool) {
  io.update(@path, found => {
    // A save that reported a failure may still have gone through.
    if not may_overwrite and found is some(bytes) and bytes != text.bytes and not @held(bytes) {
      fail ChangedOnDisk {}
    }

    copy text.bytes
  })

  @contents = Frozen.of(some(text))
}

fn PlanFile.held(self, bytes: [u8]) -> Bool {
  @contents.value is some(text) and text.bytes == bytes
}
