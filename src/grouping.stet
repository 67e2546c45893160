// Decides which files share a part, for those that weren't packed on the spot. Related files are
// grouped by their sketches, and the groups that are too varied for a block are then merged.
import cores
import ./kinship { Group, Sketch }
import ./sizing { Capacity, Sizes }

// Files that are yet to be packed: their positions among the names, and their sketches.
pub data Pending { indexes: List<Size> = [], sketches: List<Sketch> = [] }

// Returns a group for each part, whose members are positions among the names. `read` returns the
// contents of the file at one of those.
pub inline fn regroup<E: Copy>(
  take pending: Pending,
  capacity: Capacity,
  sizes: Sizes,
  read: concurrent fn(Size) -> List<u8> fails E,
) -> List<Group> {
  var groups = kinship.groups_of(pending.sketches, capacity)

  // Twins are never parted, so where they make a group too large, they're read to see if they
  // really are twins.
  doubtful = crowded_twins(groups, pending.sketches, capacity)
  if not doubtful.is_empty() {
    indexes = doubtful.map(member => pending.indexes[member])
    for at, shape in cores.map(indexes, index => kinship.shape_of(read(index))) {
      pending.sketches[doubtful[at]].shape = shape
    }

    groups = kinship.groups_of(pending.sketches, capacity)
  }

  for edit group in groups {
    group.members = group.members.map(member => pending.indexes[member])
  }

  with_unlike_merged(groups, sizes)
}

// Returns the files that seem to have a twin, in the groups that weigh too much.
fn crowded_twins(groups: [Group], sketches: [Sketch], capacity: Capacity) -> List<Size> {
  prints = kinship.print_counts(sketches)
  groups
    .filter(group => group.weight > capacity.weight)
    .flat_map(group => group.members.filter(member => prints.get(sketches[member].print) != 1))
}

// The groups that aren't alike get the first format. That finds short matches too, which are all
// the more for a larger part.
fn with_unlike_merged(take found: List<Group>, sizes: Sizes) -> List<Group> {
  var groups = List<Group>(), unlike = List<Group>()
  for group in take found {
    if group.is_alike(sizes) {
      groups.push(group)
      continue
    }

    if not unlike.is_empty() and sizes.is_too_heavy(unlike.sum(one => one.weight) + group.weight) {
      groups.push(as_one_novel_group(unlike.take()))
    }

    unlike.push(group)
    if sizes.fills_unlike_part(unlike.sum(one => one.size)) {
      groups.push(as_one_novel_group(unlike.take()))
    }
  }

  if not unlike.is_empty() { groups.push(as_one_novel_group(unlike)) }
  groups
}

// Its files are in order of their names. They all count as novel, so that having more of them can't
// make it seem alike.
fn as_one_novel_group(groups: [Group]) -> Group {
  size = groups.sum(group => group.size)
  Group {
    members: groups.flat_map(group => copy group.members).sorted(),
    size,
    novel: size,
    weight: groups.sum(group => group.weight),
  }
}
