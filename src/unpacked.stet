// What both formats of archive have in common.
import crc
import ./grammar { RenamedCopy }
import ./streams { Streams }

pub data File { name: List<u8>, contents: List<u8> }

pub table Section | title: Str {
  file_names      | "file names"
  names           | "names"
  literals        | "literals"
  gap_words       | "distinct gaps"
  comment_words   | "comment text"
  tokens          | "tokens and copies"
  spacing         | "spacing"
  comments        | "comment order"
}

// All that one part of an archive holds.
pub data Unpacked {
  files: List<File>,
  streams: Streams,
  copies: List<RenamedCopy>,
  section_sizes: List<Size>,
  room_taken: Size = 0,  // by reading it, if it's in the first format
}

// Whether the last four bytes are the checksum of the others.
pub fn is_sealed(input: [u8]) -> Bool {
  input.size >= 4 and input.le32(input.size - 4) == crc.crc32(0, input[..input.size - 4])
}
