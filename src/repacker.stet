// Makes the archive that an add leaves. Only the parts that gain or lose something are packed
// again, and the others are kept as they are.
import ./archive { Archive, Part }
import ./budget { Budget }
import ./merger { Merged }
import ./packer
import ./sizing { Sizes }

// The archive as it was, and the names that it's to have. In each method, `read` returns the
// contents of a new file, given its name.
pub data Repacker { opened: read Archive, merged: read Merged, sizes: Sizes }

// Some new files, by their places among the merged names, and any part to pack them with.
pub data Job { part: Size?, fresh: List<Size> = [], fresh_size: Int = 0 }

// An archive of one part has nothing to keep, so it becomes just what `pack` would write.
pub inline fn Repacker.repack_all<E: Copy>(
  self,
  read: concurrent fn([u8]) -> List<u8> fails E,
) -> List<u8> {
  held = if @opened.part_count() == 0 { Map() } else { @files_of(0, @opened.room) }
  names = @merged.names
  packer.pack(names, @sizes, place => copy held.get(place) else read(names[place])).bytes
}

// Does the jobs, and keeps each part that has none.
pub inline fn Repacker.repack_some<E: Copy>(
  self,
  jobs: [Job],
  read: concurrent fn([u8]) -> List<u8> fails E,
) -> List<u8> {
  var parts = @kept_parts(jobs)

  // Small jobs each have a core, and a large one has them all.
  small = jobs.filter(job => job.fresh_size <= @sizes.batch_bytes)
  parts.append(@opened.map_within(small, (job, room) => @do_job(job, room, read)).flatten())
  for job in jobs.filter(job => job.fresh_size > @sizes.batch_bytes) {
    parts.append(@do_job(job, @opened.room, read))
  }

  archive.assemble(@merged.names, parts)
}

// Returns the parts that have no job, with their members' new places.
fn Repacker.kept_parts(self, jobs: [Job]) -> List<Part> {
  var parts = List<Part>()
  repacked = Set.of(jobs.filter_map(job => job.part))
  for number, stored in @opened.stored_parts() {
    if repacked.has(number) { continue }
    members = stored.members.map(index => @merged.places[index] else panic("it loses no folder"))
    parts.push(Part { members, block: stored.block })
  }

  parts
}

inline fn Repacker.do_job<E: Copy>(
  self,
  job: Job,
  room: Budget,
  read: concurrent fn([u8]) -> List<u8> fails E,
) -> List<Part> {
  held = if job.part is some(part) { @files_of(part, room) } else { Map() }
  places = (held.keys() + job.fresh).sorted()
  packer
    .pack_some(places, @sizes, place => copy held.get(place) else read(@merged.names[place]))
    .map(packed => packed.part)
}

// Returns the contents of a part's files, by their places among the merged names. It fails unless
// there's room to hold them all, and to pack them again.
fn Repacker.files_of(self, part: Size, room: Budget) -> Map<Size, List<u8>> {
  var held = Map<Size, List<u8>>(), left = room
  @opened.each_file(part, room.share(budget.packing_factor), (index, contents) => {
    left = left.after(1, budget.per_held_file).after(contents.size, budget.per_held_byte)
    if @merged.places[index] is some(place) { held[place] = copy contents }
  })

  held
}
