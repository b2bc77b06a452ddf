// Finds the files that are there in just one of two orders, or at another version or size.
part of changes

// Returns the files of these batches that the reader finds in just one order, or at another
// version. Of the steps that add or delete a file, whichever runs last decides.
fn Comparison.other_contents(self, batches: [Frozen<Batch>], at: Size) -> List<Difference> {
  proved require at <= @orders.after.size and @are_batches(batches, :content)

  claim if @orders.are_matched() { @orders.are_differences(result, batches, at, :content) }

  steps = @orders.after
  var had: Files = Map(), has: Files = Map()
  for done, batch in batches {
    invariant if @orders.are_matched() {
      are_left(had, batches[..done], @orders.had_run(at))
        and are_left(has, batches[..done], @orders.has_run(at))
    }

    (writers, files) = (batch.surroundings.writers, batch.files)
    (last_before, last_after) = @orders.last_writers(writers, at)
    proof last_writers_decide(@orders, at, writers, last_before, last_after)
    if last_before is some(writer) { note_additions(edit had, steps[writer].value, files) }
    if last_after is some(writer) { note_additions(edit has, steps[writer].value, files) }
  }

  differences(had, has)
}

fn note_additions(edit found: Files, writer: Step, files: [Text]) {
  claim every file: Text {
    found.get(file)
      == if files.has(file) and writer.adds.has(file) {
        writer.adds.get(file)
      } else {
        (old found).get(file)
      }
  }

  for file in files {
    if writer.adds.get(file) is some(content) { found[file] = content }
  }
}

fn differences(before: Files, after: Files) -> List<Difference> {
  claim every found in result {
    found.before == before.get(found.path)
      and found.after == after.get(found.path)
      and found.before != found.after
      and found.overwrite is none
  }

  claim every path: Text {
    if before.get(path) != after.get(path) {
      any found in result { found.path == path }
    }
  }

  claim result.all_distinct(found => found.path)

  paths = before.keys() + after.keys().filter(path => not before.has(path))
  prove paths.all_distinct(path => path)

  paths
    .filter(path => before.get(path) != after.get(path))
    .map(path => Difference { path, before: before.get(path), after: after.get(path) })
}
