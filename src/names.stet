// A trace needn't be UTF-8, so its names are kept and compared as bytes. They only become text to
// be shown, since two names can be shown alike.

pub type Name = List<u8>

// A byte that isn't UTF-8 is written as in \xE9.
pub fn shown(name: [u8]) -> Text {
  var text = "", at = 0
  while at < name.size {
    if name.decode_char(at) is some((char, size)) {
      text.push_char(char)
      at += size
    } else {
      text.add("\\x{Int(name[at]).hex(2).upper_ascii()}")
      at += 1
    }
  }

  text
}
