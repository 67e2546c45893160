fn bytes_of(names: [Str]) -> List<[u8]> { names.map(name => name.bytes) }

fn owned(names: [Str]) -> List<List<u8>> { names.map(name => copy name.bytes) }

fn merged(had: [Str], given: [Str]) -> Merged { merge(bytes_of(had), bytes_of(given)) }

test "new names go among the old ones" {
  expect merged(["a", "c/", "e/f"], ["b", "c/d", "e/f"]) == Merged {
    names: owned(["a", "b", "c/d", "e/f"]),
    places: [0, none, 3],
    fresh: [1, 2],
    is_repeated: [false, false, true],
    clashes: [],
  }
}

test "an empty folder is new only if the archive has no such folder" {
  expect merged(["a/b", "c/"], ["a/", "c/"]).fresh == []
  expect merged(["c/"], ["c/d/"]).names == ["c/d/".bytes]
}

test "an empty folder is in order without its slash" {
  expect merged(["a.txt"], ["a/"]).names == owned(["a/", "a.txt"])
  expect merged(["a/", "a.txt"], ["a/b"]).names == owned(["a.txt", "a/b"])
}

test "a name that isn't UTF-8 comes after those that are" {
  expect merge([[u8(0x80)][..]], ["é".bytes]).fresh == [0]
}

test "a file and a folder of one name clash" {
  folder = each("a/b/", "a/b/c", "a/b/c/d/")
  expect merged(["a/b"], [folder]).clashes == ["a/b".bytes]
  expect merged([folder], ["a/b"]).clashes == ["a/b".bytes]
}

// A plain model of a folder: each path in it, and whether that's a folder's.
type Tree = Map<Text, Bool>

table Step | text: Str {
  short    | "a"
  longer   | "a.b"
  other    | "b"
}

data Drawn { first: Step, more: List<Step>, is_folder: Bool }

fn tree_of(all: [Drawn]) -> Tree {
  var tree = Tree()
  for drawn in all.first_items(6) {
    steps = ([drawn.first].list() + drawn.more.first_items(2)).map(step => step.text)
    for count in 1..=steps.size {
      if not tree.get_or_insert(steps[..count].join("/"), count < steps.size or drawn.is_folder) {
        break
      }
    }
  }

  tree
}

fn listed(tree: Tree) -> List<List<u8>> {
  paths = tree.keys().sorted()
  paths
    .filter(path => not paths.any(other => other.starts_with("{path}/")))
    .map(path => concat([path, if tree.get(path) == true { "/" } else { "" }]))
}

test "merging gives the names of one folder copied over the other" (
  first: List<Drawn>,
  second: List<Drawn>,
) {
  (before, more) = (tree_of(first), tree_of(second))
  (had, given) = (listed(before), listed(more))
  found = merge(had.map(name => name[..]), given.map(name => name[..]))

  var after = copy before, clashes = List<List<u8>>()
  for path, kind in more {
    if after.get_or_insert(path, kind) != kind { clashes.push(copy path.bytes) }
  }

  expect found.clashes.sorted() == clashes.sorted()
  if not clashes.is_empty() { return }
  expect found.names == listed(after)
  expect found.places == had.map(name => found.names.find(name).map(place => Size(place)))
  expect found.fresh.map(place => found.names[place])
    == found.names.filter(name => not had.has(name))
  expect found.is_repeated == had.map(name => given.has(name) and name.last() != '/')
}
