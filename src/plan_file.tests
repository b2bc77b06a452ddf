import sim
import system { FakeDisk, FakeLog }

with Fs, Disk, FileInfo, FileControl = FakeDisk.new(), Log = FakeLog.new()

test "whatever fails during a save, the file is the old one or the new one" {
  io.save("web.plan", "old")
  opened = PlanFile.open("web.plan")
  simulate(() => sim.with_crashes(() => {
    var file = copy opened
    file.save("new", false) catch _ { return }
    Log.line("saved")
  }))

  Disk.restart(Sim.below(9))
  found = io.read_text("web.plan")
  expect found == "new" or (found == "old" and not Log.lines.has("saved"))
}
