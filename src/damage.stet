// The ways in which an archive can be wrong. Only the code that reads one fails with these.

pub table Damage | message: LogLine {
  not_archive    | "it doesn't begin as one should"
  bad_checksum   | "its checksum is wrong"
  wrong_files    | "its files aren't those that were packed"
  cut_short      | "a stream ends too soon"
  extra_bytes    | "a stream has bytes left over"
  bad_number     | "it holds a number that's out of range"
  merged_names   | "a copy gives two names the same new name"
  bad_name       | "it holds a name that can't be unpacked"
  too_large      | "it stands for more than fits in memory"
}
