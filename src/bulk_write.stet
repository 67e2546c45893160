// Writes an archive's files on all cores, into the folder that `file_trees.save_tree_with` is
// building. A TreeWriter takes one file at a time, and leaves the disk idle until the last. The
// save still makes the folders, keeps other saves away, and puts the whole in place or removes it.
import cores
import file_trees { TreeWriter }
import io
import system { Disk, OpenFile }
import tasks
import unix { FileControl, FileInfo }
import ./archive { Archive }
import ./damage { Damage }
import ./stored_name

// Call this before anything is added to `tree`, which is to become `folder`. It returns false, with
// nothing added, if that has to be left to the TreeWriter.
pub fn try_to_fill(folder: Path, opened: Archive, edit tree: TreeWriter) -> Bool {
  // It removes and renames nothing, and writes only to files that `add_file` has created.
  claim never uses files except [
    files.read,
    open_unfinished_tree,
    add_file,
    FileControl.sync_filesystem,
    TreeWriter.add_folder,
  ]

  // Those all go in the tree that's being built for `folder`.
  claim before add_file(into, _, _, _) {
    any open_unfinished_tree(target) returned found {
      target == folder and found is some(unfinished) and unfinished.id() == into.id()
    }
  }

  parents = parents_of(opened) else return false
  top = open_unfinished_tree(folder) else return false

  // Some disks can only be synced a file at a time.
  sync(top, folder) catch io.Error { reason: :invalid, .. } { return false }

  for parent in parents { tree.add_folder(system.decode_file_name(parent)) }

  // The last lane keeps the disk busy while the others write.
  writer_count = min(cores.count(), min(opened.part_count(), 255))
  with Progress = Parts { count: opened.part_count() } {
    cores.each(writer_count + 1, lane => {
      if lane == writer_count { return sync_until_written(top, folder) }
      while not tasks.is_canceled() and Progress.take_part() is some(part) {
        var written: Size = 0
        opened.each_file(part, opened.share, (index, contents) => {
          add_file(top, opened.name_of(index), contents, folder)
          written += 1
        }) catch Damage(:too_large) {
          Progress.put_off(part, written)
        }

        Progress.finish_part()
      }
    })

    // A part that outgrew its share is read again alone, for the rest of its files.
    for (part, written) in Progress.parts_put_off() {
      var seen = 0
      opened.each_file(part, opened.room, (index, contents) => {
        if seen >= written { add_file(top, opened.name_of(index), contents, folder) }
        seen += 1
      })
    }
  }

  sync(top, folder)
  true
}

// Returns the folders that the files are in, or none if a file's own name is one to be refused.
fn parents_of(opened: Archive) -> List<[u8]>? {
  var parents = List<[u8]>()
  for index in 0..opened.file_count() {
    name = opened.name_of(index)
    if not stored_name.can_go_in_parent(name) { return none }
    if stored_name.parent_of(name) is some(parent) and parents.last() != parent {
      parents.push(parent)
    }
  }

  parents
}

// The save keeps its tree somewhere below .partial-tree-of-NAME. So if that has just one folder in
// it, and that one is empty, it's the tree.
fn open_unfinished_tree(folder: Path) -> OpenFile? {
  claim before Disk.open(_, mode, _) { mode is :manage }
  claim never uses files except [files.read, FileInfo.open_parent, Disk.open]

  // The result is an empty folder, just inside the one of that name that's beside `folder`.
  claim if result is some(found) {
    any FileInfo.open_parent(path, _) returned :ok(beside) {
      path == folder
        and any Disk.open(outer, _, _) returned :ok(staging) {
          folder.name() is some(own)
            and is_entry(outer, beside.id(), ".partial-tree-of-".bytes + own.bytes)
            and any Disk.open(inner, _, _) returned :ok(opened) {
              opened.id() == found.id() and inner is :below(id, _) and id == staging.id()
            }
        }
    }
  }

  claim if result is some(found) {
    any FileInfo.read_folder(listed) returned :ok(inside) {
      listed.id() == found.id() and inside.is_empty()
    }
  }

  name = concat([".partial-tree-of-", (try folder.name()).bytes])
  :ok(parent) = FileInfo.open_parent(folder, :manage) else return none
  :ok(stage) = Disk.open(parent.entry(name), :manage, :default) else return none
  :ok(entries) = FileInfo.read_folder(stage) else return none
  [only] = entries.filter(entry => entry.kind != :file) else return none
  :ok(top) = Disk.open(stage.entry(only.name), :manage, :default) else return none
  if FileInfo.read_folder(top) is :ok([]) { top } else { none }
}

// A name that has a slash is swapped for one that can't be opened.
spec fn is_entry(at: system.At, folder: system.FileId, name: [u8]) -> Bool {
  at is :below(id, names) and id == folder and (names == name or names == "\0")
}

type Parts {
  count: Size,
  taken: Size = 0,
  finished: Size = 0,
  too_large: List<(Size, Size)> = [],  // with how many of each one's files have been written
}

locked port Progress = Parts { take_part, put_off, finish_part, is_finished, parts_put_off }

fn Parts.take_part(edit self) -> Size? {
  if @taken == @count { return none }
  @taken += 1
  @taken - 1
}

fn Parts.put_off(edit self, part: Size, written: Size) { @too_large.push((part, written)) }

fn Parts.parts_put_off(self) -> List<(Size, Size)> { @too_large.sorted() }

fn Parts.finish_part(edit self) { @finished += 1 }

fn Parts.is_finished(self) -> Bool { @finished == @count }

fn sync_until_written(top: OpenFile, folder: Path) {
  while tasks.sleep(10ms) is :woke and not Progress.is_finished() { sync(top, folder) }
}

// A later sync may succeed although bytes were lost, so none may fail.
fn sync(top: OpenFile, folder: Path) {
  match FileControl.sync_filesystem(top) {
    :done => {}
    :failed(reason) => fail io.error(folder, reason)
    :timed_out | :canceled | :malformed => fail io.error(folder, :canceled)
  }
}

// Below an open folder, no name can lead out of it, and no link is followed.
fn add_file(top: OpenFile, name: [u8], contents: [u8], folder: Path) {
  claim before Disk.open(at, mode, _) {
    mode is :create_new and at is :below(id, names) and id == top.id() and names == name
  }

  claim before OpenFile.write_at(written, at, bytes) {
    at == 0
      and bytes == contents
      and any Disk.open(_, _, _) returned :ok(created) { created.id() == written.id() }
  }

  claim if succeeds and not (name.ends_with("/") and contents.is_empty()) {
    OpenFile.write_at returned _
  }

  claim never uses files except [Disk.open, OpenFile.write_at, Disk.close]

  if stored_name.is_empty_folder(name, contents) { return }

  {
    file = match Disk.open(top.below(name), :create_new, :mode(0o666)) {
      :ok(created) => created
      :failed(reason) => fail reason
    }

    file.write_at(0, contents)
    if Disk.close(file) is :failed(reason) { fail reason }
  } catch reason {
    fail io.error(folder.inside(system.decode_file_name(name)) else folder, reason)
  }
}
