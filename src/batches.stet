// Cuts a folder's files into batches, which are read in order, each on one core. A batch that's a
// whole folder of answers may be packed on the spot, unless it has kin in another.
import ./attempts
import ./kinship { Sketch, smallest_twin }
import ./sizing { Sizes }
import ./stored_name { shared_depth }

// A batch is `is_whole` if both its ends are where one folder gives way to another.
pub data Batch { start: Size, end: Size, is_whole: Bool }

// A batch ends where its next name shares fewer folders with the last than the names in it do.
pub fn batches_of(names: [List<u8>], sizes: Sizes) -> List<Batch> {
  var batches = List<Batch>(), start: Size = 0, deepest = 0, has_whole_start = true
  for end in 1..=names.size {
    depth = if end < names.size { shared_depth(names[end - 1], names[end]) } else { -1 }
    is_whole = depth < 0 or (depth < deepest and end - start >= sizes.fewest_files)
    deepest = max(deepest, depth)
    if is_whole or end - start >= sizes.most_files {
      batches.push(Batch { start, end, is_whole: is_whole and has_whole_start })
      (start, deepest, has_whole_start) = (end, 0, is_whole)
    }
  }

  batches
}

// Returns whether each batch has a twin or an attempt in another, given its files' sketches.
pub fn kin_elsewhere(batches: [[Sketch]]) -> List<Bool> {
  var pairs = Set<(Size, Size)>(), homes = Map<u64, Size>()
  var lines = List<attempts.Lines>(), numbers = List<Size>()
  for number, sketches in batches {
    for sketch in sketches {
      lines.push(sketch.lines)
      numbers.push(number)
      if sketch.size >= smallest_twin {
        pairs.add((homes.get_or_insert(sketch.print, number), number))
      }
    }
  }

  for file, links in attempts.earlier_links(lines) {
    for link in links { pairs.add((numbers[link.file], numbers[file])) }
  }

  var found = List.filled(batches.size, false)
  for (one, other) in pairs {
    if one != other { (found[one], found[other]) = (true, true) }
  }

  found
}
