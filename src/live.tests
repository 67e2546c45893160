import io
import system { Disk, FakeDisk, Fs }
import unix { FileControl, FileInfo }

with Fs, Disk, FileInfo, FileControl = FakeDisk.new()

// Each time that the work begins, one of 20 files goes and another comes. Returns how often it
// began.
fn tries_within(room: Budget) -> Int {
  for i in 0..20 { Fs.files["live/{i}.tmp"] = copy "x".repeat(1000).bytes }
  Fs.files["live/steady"] = ['y']

  var tries = 0
  contents = with_view("live", room, view => {
    io.remove("live/{tries}.tmp")
    io.save("live/{tries}.late", "z")
    tries += 1
    view.names.map(name => view.read(name))
  })

  expect contents.last() == "y".bytes
  tries
}

test "while files keep going, the work begins three times at most, if there's room to hold them" {
  expect tries_within(Budget.of(30_000)) == 3
}

test "with no room, it still ends" { expect tries_within(Budget.of(1000)) == 21 }

test "a name that the disk lists twice is only given once" {
  Fs.files["live/a"] = []
  :ok(entries) =
    FileInfo.read_folder(io.Folder.open_to_read("live").handle) else panic("it's there")
  FileInfo.read_folder.answer_next(:ok(entries + entries))
  with_view("live", budget.unlimited, view => { expect view.names == ["a".bytes] })
}
