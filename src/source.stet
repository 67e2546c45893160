// A file's contents, with the position of its name. Only `fetch` makes one, so however files are
// then sorted and grouped, none can end up under another's name.

pub type Source { pub readonly index: Size, pub readonly contents: List<u8> }

pub inline fn Source.fetch<E>(index: Size, read: fn(Size) -> List<u8> fails E) -> Source {
  Source { index, contents: read(index) }
}

// Returns the contents of each, without copying them.
pub fn contents_of(take sources: List<Source>) -> List<List<u8>> {
  claim result.size == (old sources).size
  claim every at, source in old sources { result[at] == source.contents }

  var all = List<List<u8>>()
  for source in take sources { all.push(take source.contents) }
  all
}
