// The paths that a plan names. One that starts with a slash is in the image, and any other is a
// source, outside it.

pub fn is_in_image(path: Str) -> Bool { path.starts_with("/") }

// The folder that holds every source, and nothing in the image.
pub const all_sources = "."

// Returns the one spelling by which a path is compared, so that a second spelling can't hide a
// file. It's none if the path is empty or has `..` in it.
pub fn normalize(written: Str) -> Text? {
  names = written.split('/').filter(name => name != "" and name != ".")
  if written.is_empty() or names.has("..") { return none }
  if is_in_image(written) { return "/{names.join("/")}" }
  if names.is_empty() { all_sources } else { names.join("/") }
}

// Only whole names count, so /app-cache isn't inside /app.
pub spec fn is_inside(file: [u8], folder: [u8]) -> Bool {
  file.size > folder.size and file.starts_with(folder) and file[folder.size] == '/'
}

// A path stands for itself and for all that's inside it.
pub spec fn covers(path: Str, file: Str) -> Bool { file == path or is_inside(file, path) }

// A set of paths that can be searched by folder.
pub type Index { sorted: List<Text> }
  claim @sorted.is_sorted()

pub spec fn Index.holds(self, path: Text) -> Bool { @sorted.has(path) }

pub fn Index.new(take paths: List<Text>) -> Index {
  claim every path: Text { result.holds(path) == (old paths).has(path) }

  paths.sort()
  paths.dedup()
  Index { sorted: paths }
}

fn Index.position(self, path: Str) -> Size {
  claim result <= @sorted.size
  claim every at in 0..@sorted.size { (at < result) == (@sorted[at] < path) }

  @sorted.partition_point(each => each < path)
}

pub fn Index.has(self, path: Str) -> Bool {
  claim result == any each in @sorted { each == path }

  @sorted.get(@position(path)) == path
}

// Returns the path itself, if it's here, and all that are inside it.
pub fn Index.within(self, path: Str) -> List<Text> {
  claim every file: Text { result.has(file) == (@holds(file) and covers(path, file)) }

  if @has(path) { [copy path] + @inside(path) } else { copy @inside(path) }
}

pub fn Index.has_within(self, path: Str) -> Bool {
  claim result == any file: Text { @holds(file) and covers(path, file) }

  @has(path) or not @inside(path).is_empty()
}

pub fn Index.inside(self, folder: Str) -> [Text] {
  claim every file in result { @holds(file) and is_inside(file, folder) }
  claim every file: Text {
    if @holds(file) and is_inside(file, folder) { result.has(file) }
  }

  // The character after / is 0.
  (low, high) = ("{folder}/", "{folder}0")
  prove every file in @sorted { (not file < low and file < high) == is_inside(file, folder) } by {
    sorts_together(file.bytes, folder.bytes)
  }

  @sorted[@position(low)..@position(high)]
}

proof fn sorts_together(file: [u8], folder: [u8]) {
  claim is_inside(file, folder) == (not file.less(folder + ['/']) and file.less(folder + ['0']))

  if folder.size > 0 and file.size > 0 { sorts_together(file[1..], folder[1..]) }
}

// Returns the folders that this path is inside, as far as it names them.
pub fn folders_around(path: Str) -> List<Str> {
  claim every folder: Text { result.has(folder) == is_inside(path, folder) }

  var folders = List<Str>()
  for at, byte in path.bytes {
    if byte == '/' { folders.push(path[..at]) }
  }

  folders
}
