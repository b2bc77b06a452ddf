// Finds the files that are the same in two orders, except for the folders added over them.
part of changes

// The positions of the steps that add or delete a file, and the groups of the folders around it.
data Surroundings { writers: List<Size>, groups: List<Size> }

// The files that have a listed folder around them. Folders that the same steps add are one group,
// and `adders` has the positions of those steps for each. So hundreds of steps may add one folder,
// without a copy of that list for each file inside.
data Enclosed { files: Map<Text, Surroundings>, adders: List<List<Size>> }

fn Enclosed.new(steps: [Frozen<Step>], writers: Writers) -> Enclosed {
  proved require lists_writers(writers, steps)

  claim result.is_of(steps)

  around = listed_folders_around(writers)
  (group_of, adders) =
    group_folders(Set.of(around.values().flat_map(each => copy each)), steps, writers)
  var files = Map<Text, Surroundings>()
  for file, folders in around {
    invariant every each, surroundings in files { surroundings.are_of(each, steps, adders) }
    invariant every each, _ in around { _rest.has(each) or files.has(each) }

    groups = folders.map(folder => group_of[folder])
    proof groups_hold_adders(file, folders, groups, adders, steps, writers)
    files[file] = Surroundings { writers: writers[file], groups }
  }

  Enclosed { files, adders }
}

// Leaves out the files that have none.
fn listed_folders_around(writers: Writers) -> Map<Text, List<Text>> {
  claim every file, folders in result { writers.has(file) and are_around(folders, file, writers) }
  claim every file, _ in writers { result.has(file) or are_around([], file, writers) }

  var around = Map<Text, List<Text>>()
  for file, _ in writers {
    folders =
      paths.folders_around(file).filter(folder => writers.has(folder)).map(folder => copy folder)
    prove are_around(folders, file, writers)
    if not folders.is_empty() { around[file] = folders }
  }

  around
}

// Returns each folder's group, and the positions of each group's adders.
fn group_folders(
  folders: Set<Text>,
  steps: [Frozen<Step>],
  writers: Writers,
) -> (Map<Text, Size>, List<List<Size>>) {
  proved require lists_writers(writers, steps)

  claim every folder, group in result.0 {
    group < result.1.size and are_adders(result.1[group], steps, folder)
  }

  groups = folders.keys().group_by(folder => adders_of(folder, steps, writers))
  var group_of = Map<Text, Size>(), adders = List<List<Size>>()
  for positions, members in groups {
    invariant every folder, group in group_of {
      group < adders.size and are_adders(adders[group], steps, folder)
    }

    prove every folder in members { are_adders(positions, steps, folder) }
    adders.push(positions)
    for folder in members { group_of[folder] = adders.size - 1 }
  }

  (group_of, adders)
}

fn adders_of(folder: Text, steps: [Frozen<Step>], writers: Writers) -> List<Size> {
  claim if lists_writers(writers, steps) { are_adders(result, steps, folder) }

  writers[folder].filter(at => steps[at].adds.has(folder))
}

// Files with the same surroundings are overwritten alike, so they're compared a batch at a time.
fn Comparison.enclosed_in_batches(self, files: [Text], readers: [Size]) -> List<Batch> {
  claim every batch in result {
    every file in batch.files {
      files.has(file) and @enclosed.files.get(file) == batch.surroundings
    }
  }

  claim every at in readers {
    every file in files {
      if @orders.is_overwritten(at, file) { is_batched(result, at, file) }
    }
  }

  grouped = files.group_by(file => copy @enclosed.files[file])
  prove every surroundings, group in grouped {
    every file in group {
      files.has(file) and @enclosed.files.get(file) == surroundings
    }
  }

  prove every file in files {
    any _, group in grouped { group.has(file) }
  }

  @narrow(grouped, readers)
}

// For each path that a step reads, returns the enclosed files in it that differ for any of its
// readers.
fn Comparison.enclosed_batches_by_path(self) -> Map<Text, List<Batch>> {
  claim every path, batches in result {
    @enclosed.are_batches(batches, path) and @orders.have_overwritten(batches, path)
  }

  prove every at in 0..@orders.after.size {
    every file: Text {
      if @orders.is_overwritten(at, file) { @enclosed.files.has(file) }
    }
  } by {
    only_enclosed_are_overwritten(self, at)
  }

  index = paths.Index.new(@enclosed.files.keys())
  var by_path = Map<Text, List<Batch>>()
  for path, readers in readers_by_path(@orders.after) {
    invariant every each, batches in by_path {
      @enclosed.are_batches(batches, each) and @orders.have_overwritten(batches, each)
    }

    files = index.within(path)
    prove every file: Text {
      files.has(file) == (@enclosed.files.has(file) and covers(path, file))
    }

    prove every at in 0..@orders.after.size {
      if @orders.after[at].needs.has(path) { readers.has(at) }
    }

    batches = @enclosed_in_batches(files, readers)
    prove @enclosed.are_batches(batches, path)
    prove @orders.have_overwritten(batches, path)
    by_path[path] = batches
  }

  by_path
}

// Compares the folders over the files that the step at this position reads.
fn Comparison.read_overwritten(
  self,
  batches: Map<Text, List<Batch>>,
  at: Size,
) -> List<Difference> {
  spec reader = @orders.after[at].value
  proved require at < @orders.after.size
  proved require every path, batched in batches {
    @enclosed.are_batches(batched, path) and @orders.have_overwritten(batched, path)
  }

  claim if @orders.are_matched() {
    (every found in result {
      @orders.is_read_differently(found, at) and found.overwrite is not none
    })
      and (every file: Text {
        if looks_for(reader, file) and @orders.is_overwritten(at, file) {
          any found in result { found.path == file }
        }
      })
      and result.all_distinct(found => found.path)
  }

  var found = Map<Text, Difference>()
  for done, path in @orders.after[at].needs {
    invariant every file: Text {
      if @orders.are_matched() {
        found.has(file)
          == (@orders.is_overwritten(at, file)
            and any each in reader.needs[..done] { covers(each, file) })
      }
    }

    @note_overwrites(edit found, batches[path], at)
  }

  found.values()
}

// Compares the folders over these files, for the reader at this position.
fn Comparison.note_overwrites(self, edit found: Map<Text, Difference>, batches: [Batch], at: Size) {
  proved require at <= @orders.after.size and @orders.are_overwrites(found, at)
  proved require every batch in batches {
    every file in batch.files { @enclosed.files.get(file) == batch.surroundings }
  }

  claim @orders.are_overwrites(found, at)
  claim every file: Text {
    if @orders.are_matched() {
      found.has(file)
        == ((old found).has(file)
          or (is_batched(batches, at, file) and @orders.is_overwritten(at, file)))
    }
  }

  (steps, was_at) = (@orders.after, @orders.was_at)
  for done, batch in batches {
    invariant @orders.are_overwrites(found, at)
    invariant every each in batches[..done] {
      every file in each.files {
        if each.readers.has(at) and @orders.is_overwritten(at, file) { found.has(file) }
      }
    }

    if not batch.readers.has(at) { continue }

    (surroundings, files) = (batch.surroundings, batch.files)
    (last_before, last_after) = @orders.last_writers(surroundings.writers, at)
    proof last_writers_decide(@orders, at, surroundings.writers, last_before, last_after)
    (some(had_from), some(has_from)) = (last_before, last_after) else continue
    adders = surroundings.groups.flat_map(group => copy @enclosed.adders[group])
    prove every file in files { are_folder_adders(adders, steps, file) } by {
      prove surroundings.are_of(file, steps, @enclosed.adders)
    }

    changed = changed_overwriter(adders, was_at, (was_at[had_from], was_at[at]), (has_from, at))
    prove every file in files {
      if @orders.are_matched() { @orders.is_decided(at, file, changed) }
    } by {
      overwriters_decide(
        @orders, at, surroundings.writers, adders, had_from, has_from, changed, file,
      )
    }

    (adder, is_new) = changed else continue
    overwrite = Overwrite { step: steps[adder].name, is_new }
    note_overwrite(edit found, overwrite, steps[had_from].value, steps[has_from].value, files)
  }
}

// Notes those of the files that both steps add alike. Any other is missing, or differs anyway.
fn note_overwrite(
  edit found: Map<Text, Difference>,
  overwrite: Overwrite,
  had_from: Step,
  has_from: Step,
  files: [Text],
) {
  claim every path: Text {
    content = has_from.adds.get(path)
    found.get(path)
      == if files.has(path) and content is not none and had_from.adds.get(path) == content {
        Difference { path, before: content, after: content, overwrite }
      } else {
        (old found).get(path)
      }
  }

  for path in files {
    content = has_from.adds.get(path) else continue
    if had_from.adds.get(path) == content {
      found[path] = Difference { path, before: content, after: content, overwrite }
    }
  }
}

// Returns one of the adders that's between the two positions of just one order, and whether that's
// the new order. A new danger comes before one that has gone.
fn changed_overwriter(
  adders: [Size],
  was_at: [Size],
  then: (Size, Size),
  now: (Size, Size),
) -> (Size, Bool)? {
  claim if every each in adders { each < was_at.size } {
    is_changed_overwriter(result, adders, was_at, then, now)
  }

  if adders.last_where(at => is_in(now, at) and not is_in(then, was_at[at])) is some(adder) {
    return (adder, true)
  }

  (try adders.last_where(at => is_in(then, was_at[at]) and not is_in(now, at)), false)
}

fn is_in(gap: (Size, Size), at: Size) -> Bool { gap.0 < at < gap.1 }
