// What it means for the indexes of readers, writers and folders to be right.
part of changes

// These are the positions before `end` of the steps that write this file, in order.
spec fn are_writers(writers: [Size], steps: [Frozen<Step>], end: Int, file: Text) -> Bool {
  end <= steps.size
    and (every j in 0..writers.size {
      every i in 0..j { writers[i] <= writers[j] }
    })
    and (every at in writers { at < end and steps[at].writes(file) })
    and every at in 0..end {
      if steps[at].writes(file) {
        any each in writers { each == at }
      }
    }
}

spec fn lists_writers(writers: Writers, steps: [Frozen<Step>]) -> Bool {
  every file: Text {
    are_writers(writers.get(file) else [], steps, steps.size, file)
  }
}

proof fn one_more_writer(writers: [Size], steps: [Frozen<Step>], at: Size, file: Text) {
  require at < steps.size and steps[at].writes(file)
  require are_writers(writers, steps, at, file) or are_writers(writers, steps, at + 1, file)

  claim are_writers(writers + [at], steps, at + 1, file)
}

spec fn lists_readers(readers: Readers, steps: [Frozen<Step>]) -> Bool {
  every at in 0..steps.size {
    every path in steps[at].needs { readers.get(path) is some(found) and found.has(at) }
  }
}

spec fn are_adders(adders: [Size], steps: [Frozen<Step>], folder: Text) -> Bool {
  every at: Size {
    adders.has(at) == (at < steps.size and steps[at].adds.has(folder))
  }
}

spec fn are_folder_adders(adders: [Size], steps: [Frozen<Step>], file: Text) -> Bool {
  (every at in adders { at < steps.size and steps[at].adds_around(file) })
    and every at in 0..steps.size {
      if steps[at].adds_around(file) {
        any each in adders { each == at }
      }
    }
}

spec fn are_around(folders: [Text], file: Text, writers: Writers) -> Bool {
  every folder: Text {
    folders.has(folder) == (writers.has(folder) and is_inside(file, folder))
  }
}

spec fn Surroundings.are_of(self, file: Text, steps: [Frozen<Step>], adders: [List<Size>]) -> Bool {
  are_writers(@writers, steps, steps.size, file)
    and (every group in @groups { group < adders.size })
    and every at: Size {
      (any group in @groups { adders[group].has(at) })
        == (at < steps.size and steps[at].adds_around(file))
    }
}

proof fn groups_hold_adders(
  file: Text,
  folders: [Text],
  groups: List<Size>,
  adders: [List<Size>],
  steps: [Frozen<Step>],
  writers: Writers,
) {
  require lists_writers(writers, steps) and writers.has(file) and are_around(folders, file, writers)
  require groups.size == folders.size
  require every i in 0..groups.size {
    groups[i] < adders.size and are_adders(adders[groups[i]], steps, folders[i])
  }

  claim Surroundings { writers: writers[file], groups }.are_of(file, steps, adders)
}

// A file is left out only if no step writes it, or none adds a folder around it.
spec fn Enclosed.is_of(self, steps: [Frozen<Step>]) -> Bool {
  (every file, surroundings in @files { surroundings.are_of(file, steps, @adders) })
    and every file: Text {
      if (any step in steps { step.writes(file) })
          and any step in steps { step.adds_around(file) } {
        @files.has(file)
      }
    }
}
