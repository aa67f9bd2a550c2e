// A line of a bus file or a text capture may end in LF, CR LF or CR. The parsers split at LF.

// Turns each CR into an LF, unless one follows it. Lines and columns keep their numbers.
pub fn unified(take text: List<u8>) -> List<u8> {
  claim result == with_line_feeds(old text)

  for at in 0..text.size {
    if text[at] == '\r' and text.get(at + 1) != '\n' { text[at] = '\n' }
  }

  text
}

// An LF wherever a line of the file ends, and the file's own bytes everywhere else.
pub spec fn with_line_feeds(file: [u8]) -> [u8] {
  range_list(0, file.size).map(at => if ends_line(file, at) { '\n' } else { file[at] })
}

spec fn ends_line(file: [u8], at: Int) -> Bool {
  require 0 <= at < file.size

  file[at] == '\n' or file[at] == '\r' and not file[at..].starts_with("\r\n")
}

expect unified(copy "a\rb\r\nc\n\r\r".bytes) == "a\nb\r\nc\n\n\n".bytes
