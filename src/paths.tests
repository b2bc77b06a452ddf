test "a path has one spelling" {
  expect normalize(each("/etc/ssl", "/etc//ssl/", "/./etc/ssl/.")) == "/etc/ssl"
  expect normalize("./src/") == "src"
  expect normalize(each(".", "./", "././")) == "." and normalize(each("/", "//.")) == "/"
  expect normalize(each("", "/etc/../root")) is none
}

test "a folder holds what's inside it, and not names that merely start alike" {
  index = Index.new(["/a0", "/a/b/c", "/a.d", "/a", "/ab", "/a/b/c", "/a/z"])
  expect index.within("/a") == ["/a", "/a/b/c", "/a/z"]
  expect index.within("/a/b") == ["/a/b/c"]
  expect index.within("/b").is_empty()
}
