// Finds the files that are the same in two orders, except for the folders added over them.
part of changes

// Returns the files of these batches that differ for the reader only in the folders over them.
fn Comparison.overwrites(self, batches: [Frozen<Batch>], at: Size) -> List<Difference> {
  proved require at <= @orders.after.size and @are_batches(batches, :folders)

  claim if @orders.are_matched() { @orders.are_differences(result, batches, at, :folders) }

  var found = Map<Text, Difference>()
  for done, batch in batches {
    invariant if @orders.are_matched() {
      @orders.are_overwrites(found, at) and every file: Text {
        found.has(file) == (have_file(batches[..done], file) and @orders.differ(at, file, :folders))
      }
    }

    @note_overwrites(edit found, batch.value, at)
  }

  found.values()
}

fn Comparison.note_overwrites(self, edit found: Map<Text, Difference>, batch: Batch, at: Size) {
  proved require at <= @orders.after.size
  proved require every file in batch.files { @decides(batch.surroundings, file, :folders) }

  claim if @orders.are_matched() and @orders.are_overwrites(old found, at) {
    @orders.are_overwrites(found, at) and every file: Text {
      found.has(file)
        == ((old found).has(file) or (batch.files.has(file) and @orders.differ(at, file, :folders)))
    }
  }

  Batch { surroundings, files, .. } = batch
  steps = @orders.after
  (last_before, last_after) = @orders.last_writers(surroundings.writers, at)
  proof last_writers_decide(@orders, at, surroundings.writers, last_before, last_after)
  (some(had_from), some(has_from)) = (last_before, last_after) else return
  adders = surroundings.groups.flat_map(group => copy @enclosed.adders[group])
  prove every file in files { are_folder_adders(adders, steps, file) } by {
    prove surroundings.are_of(file, steps, @enclosed.adders)
  }

  changed = @orders.changed_overwriter(adders, @orders.gap(had_from, has_from, at))
  prove every file in files {
    if @orders.are_matched() { @orders.is_decided(at, file, changed) }
  } by {
    overwriters_decide(@orders, at, surroundings.writers, adders, had_from, has_from, changed, file)
  }

  (adder, is_new) = changed else return
  overwrite = Overwrite { step: steps[adder].name, is_new }
  note_overwrite(edit found, overwrite, steps[had_from].value, steps[has_from].value, files)
}

// Notes those of the files that both steps add alike. Any other is missing, or differs anyway.
fn note_overwrite(
  edit found: Map<Text, Difference>,
  overwrite: Overwrite,
  had_from: Step,
  has_from: Step,
  files: [Text],
) {
  claim every path: Text {
    content = has_from.adds.get(path)
    found.get(path)
      == if files.has(path) and content is not none and had_from.adds.get(path) == content {
        Difference { path, before: content, after: content, overwrite }
      } else {
        (old found).get(path)
      }
  }

  for path in files {
    content = has_from.adds.get(path) else continue
    if had_from.adds.get(path) == content {
      found[path] = Difference { path, before: content, after: content, overwrite }
    }
  }
}

// What lies between a file's last writer and its reader, in `before` and in `after`. A step there
// that adds a folder around the file may overwrite it.
data Gap { then: (Size, Size), now: (Size, Size) }

fn Orders.gap(self, had_from: Size, has_from: Size, at: Size) -> Gap {
  Gap { then: (@was_at[had_from], @was_at[at]), now: (has_from, at) }
}

fn is_in(ends: (Size, Size), at: Size) -> Bool { ends.0 < at < ends.1 }

// Returns whether the step at this position is in the gap in just one of the orders.
fn Orders.enters_or_leaves(self, gap: Gap, at: Size) -> Bool {
  is_in(gap.then, @was_at[at]) != is_in(gap.now, at)
}

// Returns one of the adders that enters or leaves the gap, and whether it enters. A new danger
// comes before one that has gone.
fn Orders.changed_overwriter(self, adders: [Size], gap: Gap) -> (Size, Bool)? {
  claim if every each in adders { each < @after.size } {
    is_changed_overwriter(result, adders, @was_at, gap.then, gap.now)
  }

  if adders.last_where(at => is_in(gap.now, at) and @enters_or_leaves(gap, at)) is some(adder) {
    return (adder, true)
  }

  (try adders.last_where(at => @enters_or_leaves(gap, at)), false)
}
