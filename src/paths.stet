// The paths that a plan names. One that starts with a slash is in the image, and any other is a
// source, outside it.

pub fn is_in_image(path: Str) -> Bool { path.starts_with("/") }

// Returns the one spelling by which a path is compared, so that a second spelling can't hide a
// file. It's none if the path has `..` in it, or names the root.
pub fn normalize(written: Str) -> Text? {
  names = written.split('/').filter(name => name != "" and name != ".")
  if names.is_empty() or names.has("..") { return none }
  if is_in_image(written) { "/{names.join("/")}" } else { names.join("/") }
}

// Only whole names count, so /app-cache isn't inside /app.
spec fn is_inside(file: [u8], folder: [u8]) -> Bool {
  file.size > folder.size and file.starts_with(folder) and file[folder.size] == '/'
}

// A path stands for itself and for all that's inside it.
pub spec fn covers(path: Str, file: Str) -> Bool { file == path or is_inside(file, path) }

// A set of paths that can be searched by folder.
pub type Index { sorted: List<Text> }

pub fn Index.new(take paths: List<Text>) -> Index {
  paths.sort()
  paths.dedup()
  Index { sorted: paths }
}

fn Index.position(self, path: Str) -> Size { @sorted.partition_point(each => each < path) }

pub fn Index.has(self, path: Str) -> Bool { @sorted.get(@position(path)) == path }

// Returns the path itself, if it's here, and all that are inside it.
pub fn Index.within(self, path: Str) -> List<Text> {
  // The character after / is 0.
  inside = @sorted[@position("{path}/")..@position("{path}0")]
  if @has(path) { [copy path] + inside } else { copy inside }
}

// Returns the paths here that are folders above this one.
pub fn Index.folders_around(self, path: Str) -> List<Text> {
  var folders = List<Text>()
  for at, byte in path.bytes {
    if byte == '/' and @has(path[..at]) { folders.push(path[..at]) }
  }

  folders
}
