// Indexes of the steps that read each path, write each file and add the folders around it.
part of changes

// For each path that's read, the positions of the steps that read it.
type Readers = Map<Text, List<Size>>

fn readers_by_path(steps: [Frozen<Step>]) -> Readers {
  claim lists_readers(result, steps)

  var readers = Map<Text, List<Size>>()
  for at, step in steps {
    invariant lists_readers(readers, steps[..at])

    for done, path in step.needs {
      invariant lists_readers(readers, steps[..at])
      invariant every each in step.needs[..done] {
        readers.get(each) is some(found) and found.has(at)
      }

      readers.get_or_insert(path, []).push(at)
    }
  }

  readers
}

// For each file, the positions of the steps that add or delete it.
type Writers = Map<Text, List<Size>>

fn writers_by_file(steps: [Frozen<Step>]) -> Writers {
  claim lists_writers(result, steps)

  var writers = Map<Text, List<Size>>()
  for at, step in steps {
    invariant every file: Text { are_writers(writers.get(file) else [], steps, at, file) }

    written = step.adds.keys() + step.deletes.keys()
    prove every file: Text { written.has(file) == step.writes(file) }

    spec earlier = writers
    for done, file in written {
      invariant every each: Text {
        if written[..done].has(each) {
          are_writers(writers.get(each) else [], steps, at + 1, each)
        } else {
          writers.get(each) == earlier.get(each)
        }
      }

      proof one_more_writer(writers.get(file) else [], steps, at, file)
      writers.get_or_insert(file, []).push(at)
    }
  }

  writers
}

// The positions of the steps that add or delete a file, and the groups of the folders around it.
data Surroundings { writers: List<Size>, groups: List<Size> }

// The files that have a listed folder around them. Folders that the same steps add are one group,
// and `adders` has the positions of those steps for each. So hundreds of steps may add one folder,
// without a copy of that list for each file inside.
data Enclosed { files: Map<Text, Surroundings>, adders: List<List<Size>> }

fn Enclosed.new(steps: [Frozen<Step>], writers: Writers) -> Enclosed {
  proved require lists_writers(writers, steps)

  claim result.is_of(steps)

  around = listed_folders_around(writers)
  (group_of, adders) =
    group_folders(Set.of(around.values().flat_map(each => copy each)), steps, writers)
  var files = Map<Text, Surroundings>()
  for file, folders in around {
    invariant every each, surroundings in files { surroundings.are_of(each, steps, adders) }
    invariant every each, _ in around { _rest.has(each) or files.has(each) }

    groups = folders.map(folder => group_of[folder])
    proof groups_hold_adders(file, folders, groups, adders, steps, writers)
    files[file] = Surroundings { writers: writers[file], groups }
  }

  Enclosed { files, adders }
}

// Leaves out the files that have none.
fn listed_folders_around(writers: Writers) -> Map<Text, List<Text>> {
  claim every file, folders in result { writers.has(file) and are_around(folders, file, writers) }
  claim every file, _ in writers { result.has(file) or are_around([], file, writers) }

  var around = Map<Text, List<Text>>()
  for file, _ in writers {
    folders =
      paths.folders_around(file).filter(folder => writers.has(folder)).map(folder => copy folder)
    prove are_around(folders, file, writers)
    if not folders.is_empty() { around[file] = folders }
  }

  around
}

// Returns each folder's group, and the positions of each group's adders.
fn group_folders(
  folders: Set<Text>,
  steps: [Frozen<Step>],
  writers: Writers,
) -> (Map<Text, Size>, List<List<Size>>) {
  proved require lists_writers(writers, steps)

  claim every folder, group in result.0 {
    group < result.1.size and are_adders(result.1[group], steps, folder)
  }

  groups = folders.keys().group_by(folder => adders_of(folder, steps, writers))
  var group_of = Map<Text, Size>(), adders = List<List<Size>>()
  for positions, members in groups {
    invariant every folder, group in group_of {
      group < adders.size and are_adders(adders[group], steps, folder)
    }

    prove every folder in members { are_adders(positions, steps, folder) }
    adders.push(positions)
    for folder in members { group_of[folder] = adders.size - 1 }
  }

  (group_of, adders)
}

fn adders_of(folder: Text, steps: [Frozen<Step>], writers: Writers) -> List<Size> {
  claim if lists_writers(writers, steps) { are_adders(result, steps, folder) }

  writers[folder].filter(at => steps[at].adds.has(folder))
}
