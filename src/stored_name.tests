test "a name is cut at its last slash" {
  expect parent_of("a") is none and last_step("a") == "a".bytes
  expect parent_of("a/b/c") == "a/b".bytes and last_step("a/b/c") == "c".bytes
  expect parent_of("a/b/") == "a/b".bytes and last_step("a/b/") == []
}

test "a folder's name gives back its path" (path: List<u8>) {
  expect is_folder(of_folder(path)) and path_of(of_folder(path)) == path
}

test "the names that can't be unpacked" {
  expect can_be_unpacked(["a", "a.b/c", "a.b/d/", "e\n"].map(name => name.bytes))
  name =
    each("../b", "/b", "b/../c", "", "/", "./b", "b//c", "a", "a/", "a/b", ".partial-tree-of-x")
  expect not can_be_unpacked(["a".bytes, name.bytes])
}

test "the names that can't go in their parents" {
  expect can_go_in_parent(each("a", "a/b", "a/b/"))
  expect not can_go_in_parent(each("", "/", "/a", ".", "a/..", "a\0", "a/.partial-tree-of-x"))
}
