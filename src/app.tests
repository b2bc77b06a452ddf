import system { FakeDisk, FakeLog }

with Fs, Disk, FileInfo, FileControl = FakeDisk.new(), Log = FakeLog.new()

const listed = "layer\n\nstep A\ntakes 1s\n\nstep B\ntakes 2s\n"

type Action = move | undo | redo | save | overwrite

test "whatever the disk does, an order that's shown as saved is the one in the file" {
  set_time_limit(120s)
  io.save("web.plan", listed)
  var app = App.new(PlanFile.open("web.plan"), plan.parse(listed))
  app.selected = 1
  app.move(:down)
  simulate(() => app.save(:stay))
  for _ in 0..3 {
    match each(Action.all) {
      :move => app.move(:down)
      :undo => app.undo()
      :redo => app.redo()
      :save => app.save(:stay)
      :overwrite => app.save(:stay, may_overwrite: true)
    }

    expect not app.is_saved or Fs.files["web.plan"] == app.plan.value.text().bytes
  }
}
