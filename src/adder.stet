// Adds a folder's files to an archive, and gives the bytes of the new one.
//
// An add first plans which names to store. To keep versions, that decodes the parts that have the
// folder's names, to see which files have changed. Then every part is decoded once, a file at a
// time, to look for damage, for clashes and for relatives of the new files. That shows which parts
// have to be packed again.
import cores
import ./archive { Archive }
import ./audit
import ./budget { Budget }
import ./damage { Damage }
import ./homes { Likeness, Newcomers }
import ./merger { Merged }
import ./repacker { Job, Repacker }
import ./sizing { Sizes }
import ./stored_name { is_folder }
import ./versions { Histories, Pair, Plan, Version }

// The archive has this name with other bytes, or as a folder's where the new one is a file's, or
// the other way around.
pub data Clash { name: List<u8> }

// What to make of a file whose name the archive has with other bytes.
pub type IfChanged = clash | new_version

// There are no `bytes` if nothing is new. Folders aren't counted.
pub data Added {
  bytes: List<u8>? = none,
  file_count: Size = 0,
  repeated_count: Size = 0,
  versions: List<Version> = [],  // which are among the files that are counted
}

// `read` returns the contents of one of the `given` names.
pub inline fn add<E: Copy>(
  opened: Archive,
  given: [List<u8>],
  if_changed: IfChanged,
  sizes: Sizes = Sizes {},
  read: concurrent fn([u8]) -> List<u8> fails E,
) -> Added {
  // The archive may be the only copy, so no other is returned until it's been seen to have its
  // files.
  claim if succeeds and result.bytes is some(made) { audit.keeps_files(made, opened) }

  had = names_of(opened)
  plan = match if_changed {
    :clash => Plan { names: given }
    :new_version => plan_versions(opened, had, given, read)
  }

  merged = merger.merge(had, plan.names.map(name => name[..]))
  sources = Map.of(plan.versions, version => (copy version.name, copy version.source))
  bytes =
    with_new_files(opened, merged, plan.versions, sizes, name => read(sources.get(name) else name))
  if bytes is some(after) and not audit.keeps_files(after, opened) {
    panic("an add would lose or change a file")
  }

  // A file that's there already was either left out of the plan, or found by the merge.
  Added {
    bytes,
    file_count: merged.fresh.count(place => not is_folder(merged.names[place])),
    repeated_count: plan.repeated_count + merged.is_repeated.count(is_repeated => is_repeated),
    versions: plan.versions,
  }
}

// It fails unless there's room to work with the names, and they could be unpacked.
fn names_of(opened: Archive) -> List<[u8]> {
  had = opened.names()
  _ = opened.room
    .after(had.size, budget.per_merged_name)
    .after(had.sum(name => name.size), budget.per_held_byte)
  if not stored_name.can_be_unpacked(had) { fail Damage.bad_name }
  had
}

// Compares the `given` files with what the archive `had`, and plans a version of each that differs.
inline fn plan_versions<E: Copy>(
  opened: Archive,
  had: [[u8]],
  given: [List<u8>],
  read: concurrent fn([u8]) -> List<u8> fails E,
) -> Plan {
  histories = Histories.of(had, given)
  histories.plan(given, same_among(histories.pairs(), opened, file => read(given[file])))
}

// Returns the pairs whose files have the same bytes.
inline fn same_among<E: Copy>(
  pairs: [Pair],
  opened: Archive,
  read: concurrent fn(Size) -> List<u8> fails E,
) -> Set<Pair> {
  by_stored = pairs.group_by(pair => pair.stored)
  parts = List.filled_by(opened.part_count(), part => Size(part)).filter(part => {
    stored = opened.stored_parts().get(part) else return true
    stored.members.any(index => by_stored.has(index))
  })

  found = opened.map_within(parts, (part, room) => {
    var same = List<Pair>()
    opened.each_file(part, room, (index, contents) => {
      for pair in by_stored.get(index) else return {
        if read(pair.given) == contents { same.push(pair) }
      }
    })

    same
  })

  Set.of(found.flatten())
}

// Returns an archive with the merged names, or none if none of them is new. `read` returns the
// contents that are to be stored under one.
inline fn with_new_files<E: Copy>(
  opened: Archive,
  merged: Merged,
  new_versions: [Version],
  sizes: Sizes,
  read: concurrent fn([u8]) -> List<u8> fails E,
) -> List<u8>? {
  newcomers =
    Newcomers.of(cores.map(merged.fresh, place => homes.sketch_of(read(merged.names[place]))))
  successors = successors_of(merged, new_versions)
  parts = List.filled_by(opened.part_count(), part => Size(part))
  surveys = opened.map_within(parts, (part, room) => {
    survey(opened, part, room, merged, newcomers, successors, read)
  })

  clashes = merged.clashes + surveys.flat_map(one => copy one.clashes)
  if clashes.min() is some(name) { fail Clash { name } }
  if merged.fresh.is_empty() { return none }

  repacker = Repacker { opened, merged, sizes }
  if parts.size <= 1 { return repacker.repack_all(read) }
  repacker.repack_some(jobs_of(merged, newcomers, surveys, sizes), read)
}

// For some of the archive's files, which of the new ones are their next versions.
type Successors = Map<Size, List<Size>>

fn successors_of(merged: Merged, new_versions: [Version]) -> Successors {
  previous = Map.of(new_versions, version => (copy version.name, version.previous))
  var successors = Successors()
  for file, place in merged.fresh {
    index = previous.get(merged.names[place]) else continue
    successors.get_or_insert(index, []).push(file)
  }

  successors
}

// What reading a part has shown.
data Survey {
  likeness: Likeness,
  size: Int = 0,  // of its files
  clashes: List<List<u8>> = [],
  loses_a_folder: Bool = false,  // as that's no longer empty
}

inline fn survey<E>(
  opened: Archive,
  part: Size,
  room: Budget,
  merged: Merged,
  newcomers: Newcomers,
  successors: Successors,
  read: fn([u8]) -> List<u8> fails E,
) -> Survey {
  var found = Survey { likeness: Likeness.new() }
  opened.each_file(part, room, (index, contents) => {
    name = opened.name_of(index)
    if is_folder(name) and not contents.is_empty() { fail Damage.bad_name }
    if merged.is_repeated[index] and read(name) != contents { found.clashes.push(copy name) }
    if merged.places[index] is none { found.loses_a_folder = true }
    found.likeness.note(contents, newcomers)
    for file in successors.get(index) else [] { found.likeness.note_version(file) }
    found.size += contents.size
  })

  found
}

// Files with no home stay together. They join the smallest part if it's small, so that adds of a
// few files don't each leave a part of their own.
fn jobs_of(merged: Merged, newcomers: Newcomers, surveys: [Survey], sizes: Sizes) -> List<Job> {
  smallest = surveys.find_min_by(one => one.size) else panic("there are several parts")
  spare = if surveys[smallest].size < sizes.spare_bytes { smallest } else { surveys.size }

  var jobs = List.filled_by(surveys.size, part => Job { part }) + [Job { part: none }]
  for file, home in newcomers.homes(surveys.map(one => one.likeness)) {
    edit job = jobs[home else spare]
    job.fresh.push(merged.fresh[file])
    job.fresh_size += newcomers.sketches[file].size
  }

  jobs.filter(job => {
    not job.fresh.is_empty() or (job.part is some(part) and surveys[part].loses_a_folder)
  })
}
