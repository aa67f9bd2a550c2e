// Some editors begin a text file with a UTF-8 byte-order mark, which isn't part of its text.

const mark: [u8] = [0xef, 0xbb, 0xbf]

// How many of the file's first bytes are a mark. Only one mark counts.
pub fn size_in(file: [u8]) -> Size {
  claim result <= file.size and file[result..] == without_mark(file)

  if file.starts_with(mark) { mark.size } else { 0 }
}

pub fn removed(take file: List<u8>) -> List<u8> {
  claim result == without_mark(old file)

  file.remove_range(0, size_in(file))
  file
}

pub spec fn has_mark(file: [u8]) -> Bool {
  file.size >= 3 and file[0] == 0xef and file[1] == 0xbb and file[2] == 0xbf
}

pub spec fn without_mark(file: [u8]) -> [u8] {
  if has_mark(file) { file[3..] } else { file }
}

// The harm: an editor that adds a mark never changes what's read, and nor is any other byte lost.
pub proof fn a_mark_makes_no_difference(file: [u8]) {
  require not has_mark(file)
  claim without_mark([0xef, 0xbb, 0xbf] + file) == file and without_mark(file) == file
}

test "only one whole mark at the very start is removed" {
  expect removed(concat([mark])) == []
  expect removed(concat([mark, mark, "1"])) == concat([mark, "1"])

  file = each(concat([]), concat([mark[..2]]), concat([mark[..2], "01"]), concat(["\n", mark]))
  expect removed(file) == file
}
