// Chooses the part of an archive that each new file belongs in, which is its *home*. A copy's
// source has to be in its own part, so that's the one with the file that it renames or changes, or
// else the one that's most like it. The old files are only looked at in passing, as they're
// decoded.
import ./attempts { Link }
import ./kinship { Sketch, features_to_share, smallest_twin }

// A twin has the same tokens, but may be another student's work, with other names and comments. So
// it counts as this many changed lines, and a closer attempt comes first.
const twin_changes = 2

// A file may be too small, or have too few lines, to be seen as an attempt at its previous version.
// That's still the best guess, after a twin or a close attempt.
const version_changes = 3

// The new files, and ways to find those that are like an old one.
pub type Newcomers {
  pub readonly sketches: List<Sketch>,
  prints: Set<u64> = Set(),
  first_twins: Map<(u64, u64), Size> = Map(),  // by print and shape
  features: Set<u32> = Set(),
  by_lines: attempts.Index,
}

// Tables with the same print may be in many parts, so here a twin needs the same shape too.
pub fn sketch_of(source: [u8]) -> Sketch {
  Sketch { ..Sketch.of(source), shape: kinship.shape_of(source) }
}

// Each sketch is from `sketch_of`.
pub fn Newcomers.of(take sketches: List<Sketch>) -> Newcomers {
  by_lines = attempts.Index.of(sketches.map(sketch => sketch.lines))
  var all = Newcomers { sketches, by_lines }
  for file, sketch in all.sketches {
    all.features.extend(sketch.features.filter(feature => feature != kinship.no_feature))
    if sketch.size < smallest_twin { continue }
    all.prints.add(sketch.print)
    _ = all.first_twins.get_or_insert((sketch.print, sketch.shape), file)
  }

  all
}

// What the files of one part have in common with the new ones.
pub type Likeness {
  changes: Map<Size, Int> = Map(),        // for a new file, the fewest from a twin or an attempt
  feature_counts: Map<u32, Int> = Map(),  // how many files have each of the new ones' features
}

pub fn Likeness.new() -> Likeness { Likeness {} }

// Takes in one of the part's files.
pub fn Likeness.note(edit self, source: [u8], newcomers: Newcomers) {
  if newcomers.sketches.is_empty() { return }

  sketch = Sketch.of(source)
  for feature in sketch.features {
    if newcomers.features.has(feature) { @feature_counts.increment(feature) }
  }

  newcomers.by_lines.each_link(sketch.lines, link => @keep_if_closer(link.file, link.changes))
  if newcomers.prints.has(sketch.print)
      and newcomers.first_twins.get((sketch.print, kinship.shape_of(source))) is some(file) {
    @keep_if_closer(file, twin_changes)
  }
}

// Says that the part has the previous version of a new file.
pub fn Likeness.note_version(edit self, file: Size) { @keep_if_closer(file, version_changes) }

fn Likeness.keep_if_closer(edit self, file: Size, changes: Int) {
  edit fewest = @changes.get_or_insert(file, changes)
  fewest = min(fewest, changes)
}

// Returns each new file's home, given each part's likeness. It's none if no part is like it. New
// twins and attempts go where the closest of them does, by Prim's algorithm.
pub fn Newcomers.homes(self, parts: [Likeness]) -> List<Size?> {
  var waiting = Heap<(Int, Int, Size)>()      // the changes, the home or -1, and the file
  var owners = Map<u32, List<(Size, Int)>>()  // the parts that have a feature, and how often
  for part, likeness in parts {
    for file, changes in likeness.changes { waiting.push((changes, part, file), (a, b) => a < b) }
    for feature, count in likeness.feature_counts {
      owners.get_or_insert(feature, []).push((part, count))
    }
  }

  links = @links()
  var homes = List<Size?>.filled(links.size, none), is_reached = List.filled(links.size, false)
  var first = 0
  while first < links.size {
    // This file has no twin or attempt in the archive, even by way of other new ones.
    if waiting.is_empty() {
      waiting.push((0, likest_part(@sketches[first], owners) else -1, first), (a, b) => a < b)
    }

    while waiting.pop((a, b) => a < b) is some((_, home, file)) {
      if replace(edit is_reached[file], true) { continue }
      homes[file] = Size.of(home)
      for link in links[file] {
        waiting.push((link.changes, home, link.file), (a, b) => a < b)
      }
    }

    while is_reached.get(first) == true { first += 1 }
  }

  homes
}

// Returns each new file's links to the other new ones that are its twins or attempts.
fn Newcomers.links(self) -> List<List<Link>> {
  var links = attempts.links_among(@sketches.map(sketch => sketch.lines))
  for file, sketch in @sketches {
    first = @first_twins.get((sketch.print, sketch.shape)) else continue
    links[file].push(Link { changes: twin_changes, file: first })
    links[first].push(Link { changes: twin_changes, file })
  }

  links
}

// Returns the part that has the most of a file's features, or of those, has them most often.
fn likest_part(sketch: Sketch, owners: Map<u32, List<(Size, Int)>>) -> Size? {
  var scores = Map<Size, (Int, Int)>()
  for feature in sketch.features {
    for (part, count) in owners.get(feature) else continue {
      edit score = scores.get_or_insert(part, (0, 0))
      score = (score.0 + 1, score.1 + count)
    }
  }

  best = try scores.entry_list().max_by(entry => entry.value)
  if best.value.0 >= features_to_share { best.key } else { none }
}
