// Narrows down which files each reader has to compare, so that a move takes time for its flags, and
// not for every reader of every file.
//
// A step *touches* a file if it adds or deletes it, or adds a folder around it.
part of changes

// Files with the same surroundings, which differ for the readers at these positions.
data Batch { surroundings: Surroundings, files: List<Text>, readers: BitSet }

// Many readers may share one batch.
type Batches = List<Frozen<Batch>>

// The two ways in which a file can differ for a reader: in what it is, or only in the folders that
// are added over it. Each has batches of its own, and the flags are listed in the batches' order.
type Aspect = content | folders

// Returns every file that can differ in this way.
fn Comparison.candidates(self, aspect: Aspect) -> List<Text> {
  claim every at in 0..@orders.after.size + 1 {
    every file: Text {
      if @orders.differ(at, file, aspect) { result.has(file) }
    }
  } by {
    last_writers_decide(@orders, at, [], none, none)
  }

  match aspect {
    :content => @writers.keys()
    :folders => @enclosed.files.keys()
  }
}

// Returns what decides this aspect of a file.
fn Comparison.surroundings_of(self, file: Text, aspect: Aspect) -> Surroundings {
  claim @decides(result, file, aspect)

  match aspect {
    // No folder changes a file's content. With the folders left out, files in different ones share
    // a batch, and a step that has crossed only a folder's adder has nothing to compare.
    :content => Surroundings { writers: @writers[file], groups: [] }
    :folders => copy @enclosed.files[file]
  }
}

// Files with the same surroundings differ alike, so they're compared a batch at a time.
fn Comparison.in_batches(self, files: [Text], aspect: Aspect, readers: [Size]) -> Batches {
  claim @are_batches(result, aspect)
  claim every batch in result {
    every file in batch.files { files.has(file) }
  }

  claim every at in readers {
    every file in files {
      if @orders.differ(at, file, aspect) { is_batched(result, at, file) }
    }
  }

  grouped = files.group_by(file => @surroundings_of(file, aspect))
  prove every surroundings, group in grouped {
    every file in group { files.has(file) and @decides(surroundings, file, aspect) }
  }

  prove every file in files {
    any _, group in grouped { group.has(file) }
  }

  @narrow(grouped, readers)
}

// For each path that a step reads, returns the files in it that differ for any of its readers.
fn Comparison.batches_by_path(self, readers: Readers, aspect: Aspect) -> Map<Text, Batches> {
  proved require lists_readers(readers, @orders.after)

  claim every path, batches in result { @are_batches_of(path, batches, aspect) }

  index = paths.Index.new(@candidates(aspect))
  var by_path = Map<Text, Batches>()
  for path, positions in readers {
    files = index.within(path)
    prove every at in 0..@orders.after.size {
      if @orders.after[at].needs.has(path) { positions.has(at) }
    }

    batches = @in_batches(files, aspect, positions)
    prove @are_batches_of(path, batches, aspect)
    by_path[path] = batches
  }

  by_path
}

// Returns the batches that the step at this position has to compare.
fn Comparison.batches_read(self, by_path: Map<Text, Batches>, at: Size) -> Batches {
  proved require at < @orders.after.size

  claim every aspect: Aspect {
    if every path, batches in by_path { @are_batches_of(path, batches, aspect) } {
      @are_batches_for(at, result, aspect)
    }
  }

  needs = @orders.after[at].needs
  found = needs.flat_map(path => by_path[path].filter(batch => batch.readers.has(at)))
  prove every batch in found {
    any path in needs { by_path[path].has(batch) }
  }

  prove every path in needs { by_path.has(path) }
  prove every path in needs {
    every file: Text {
      if is_batched(by_path[path], at, file) { have_file(found, file) }
    }
  }

  found
}

// Returns batches of just those files that differ for any of these readers.
fn Comparison.narrow(self, grouped: Map<Surroundings, List<Text>>, readers: [Size]) -> Batches {
  claim every batch in result {
    every file in batch.files {
      grouped.get(batch.surroundings) is some(files) and files.has(file)
    }
  }

  claim every surroundings, files in grouped { @miss_nothing(result, surroundings, files, readers) }

  var batches: Batches = []
  for surroundings, files in grouped { batches.append(@batches_of(surroundings, files, readers)) }

  batches
}

fn Comparison.batches_of(
  self,
  surroundings: Surroundings,
  files: [Text],
  readers: [Size],
) -> Batches {
  claim every batch in result {
    batch.surroundings == surroundings and every file in batch.files { files.has(file) }
  }

  claim @miss_nothing(result, surroundings, files, readers)

  crossers = @crossers_around(surroundings)
  if crossers.is_empty() {
    prove every at in readers {
      every file in files { not @differs(at, surroundings, file) }
    } by {
      uncrossed_is_same(self, at, at, surroundings, crossers, file)
    }

    return []
  }

  var batches: Batches = [], start: Size = 0
  while start < readers.size {
    alike = @first_alike(readers[start..], surroundings, crossers)
    differing = @differing(alike[0], surroundings, crossers, files)
    if not differing.is_empty() {
      batches.push(Frozen.of(Batch { surroundings, files: differing, readers: BitSet.of(alike) }))
    }

    start += alike.size
  }

  batches
}

// Returns the convoys that have crossed a step that touches these files.
fn Comparison.crossers_around(self, surroundings: Surroundings) -> BitSet {
  claim if @orders.are_matched() { @are_crossers(result, surroundings) }

  var crossers = crossers_of(surroundings.writers, @crossings.convoys, @crossings.by_convoy)
  spec of_writers = crossers
  for group in surroundings.groups {
    invariant every convoy: Int {
      if of_writers.has(convoy) { crossers.has(convoy) }
    }

    crossers.add_all(@crossings.by_group[group])
  }

  crossers
}

// Returns the first reader, and those right after it that see the same differences. No writer comes
// between them, and they're in one convoy, or else none has crossed a step that touches the files.
fn Comparison.first_alike(
  self,
  readers: [Size],
  surroundings: Surroundings,
  crossers: BitSet,
) -> [Size] {
  from readers

  claim result.size <= readers.size and result == readers[..result.size]
  claim if @orders.are_matched()
      and @are_crossers(crossers, surroundings)
      and surroundings.writers.is_sorted() {
    every at in result { @see_alike(readers[0], at, surroundings) }
  }

  first = readers[0]
  next_writer = surroundings.writers.first_where(at => at >= first) else @orders.after.size
  convoy = @crossings.convoys[first]
  count = readers.find_where(at => {
    not first <= at <= next_writer
      or (@crossings.convoys[at] != convoy
        and (crossers.has(convoy) or crossers.has(@crossings.convoys[at])))
  })

  readers[..count else readers.size]
}

// Returns the files that differ for the reader at this position.
fn Comparison.differing(
  self,
  at: Size,
  surroundings: Surroundings,
  crossers: BitSet,
  files: [Text],
) -> List<Text> {
  claim every file in result { files.has(file) }
  claim every other: Size {
    every file in files {
      if @are_crossers(crossers, surroundings)
          and @see_alike(at, other, surroundings)
          and @differs(other, surroundings, file) {
        result.has(file)
      }
    }
  }

  if not @is_crossed(at, surroundings.writers.last_where(each => each < at), crossers) {
    prove every other: Size {
      every file in files {
        if @are_crossers(crossers, surroundings) and @see_alike(at, other, surroundings) {
          not @differs(other, surroundings, file)
        }
      }
    } by {
      uncrossed_is_same(self, at, other, surroundings, crossers, file)
    }

    return []
  }

  (last_before, last_after) = @orders.last_writers(surroundings.writers, at)
  folders_differ = files.any(file => @added_by(last_after, file) is not none)
    and last_before is some(had_from)
    and last_after is some(has_from)
    and surroundings.groups.any(group => @overwrites_differ(group, had_from, has_from, at))

  found = files.filter(file => {
    content = @added_by(last_after, file)
    content != @added_by(last_before, file) or (folders_differ and content is not none)
  })

  prove every other: Size {
    every file in files {
      if @see_alike(at, other, surroundings) and not found.has(file) {
        not @differs(other, surroundings, file)
      }
    }
  } by {
    stays_same(self, at, other, surroundings, file, last_before, last_after)
  }

  found
}

// Returns whether a reader or its last writer is among the crossers. If not, the steps that those
// have crossed make no difference to what it reads.
fn Comparison.is_crossed(self, at: Size, last_writer: Size?, crossers: BitSet) -> Bool {
  crossers.has(@crossings.convoys[at])
    or (last_writer is some(writer) and crossers.has(@crossings.convoys[writer]))
}

// Returns whether any of this group's adders is between the last writer and the reader in just one
// order.
fn Comparison.overwrites_differ(
  self,
  group: Size,
  had_from: Size,
  has_from: Size,
  at: Size,
) -> Bool {
  claim if @orders.are_matched()
      and not result
      and group < @enclosed.adders.size
      and max(max(had_from, has_from), at) <= @orders.after.size {
    every adder in 0..@orders.after.size {
      if @enclosed.adders[group].has(adder) {
        is_between_alike(@orders.was_at, adder, had_from, has_from, at)
      }
    }
  }

  if had_from == has_from and not @is_crossed(at, has_from, @crossings.by_group[group]) {
    return false
  }

  gap = @orders.gap(had_from, has_from, at)
  @enclosed.adders[group].any(adder => @orders.enters_or_leaves(gap, adder))
}

fn Comparison.added_by(self, writer: Size?, file: Text) -> read Content? {
  @orders.after[try writer].adds.get(file)
}
