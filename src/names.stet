// The names that technicians and devices use for things. They're compared exactly as written.

// A serial, or the name of a model, a room, a position, a setting or an option. One that has to be
// reached by a URL also needs `fits_in_path`, which saved names may not pass.
pub type Name = Text
  where is_label(it) and not it.contains("/") and it != "." and it != "..",
    "must be 1 to 64 bytes, with no slash, control character or space at either end"

pub type Label = Text
  where is_label(it), "must be 1 to 64 bytes, with no control character or space at either end"

fn is_label(text: Str) -> Bool {
  1 <= text.size <= 64
    and text.trim() == text
    and text.bytes.all(byte => byte >= ' ' and byte != 127)
}

const path_separators = ascii_set(`;\`)

// Some proxies split a path at these as they do at a slash. So the HTTP library refuses a path that
// has . or .. between them, even if they're escaped. It also takes U+FFFD on its own for a segment
// that it couldn't decode.
pub fn fits_in_path(name: Name) -> Bool {
  name != "\u{fffd}" and name.split_in(path_separators).all(part => part != "." and part != "..")
}

expect Name.of(each("..;", "\u{fffd}")) is some(saved) and not fits_in_path(saved)
expect Name.of("Rally Bar") is not none and Label.of("sw3/0/12") is not none
expect Name.of(each("", "a/b", "..", " a", "a\nb", "a".repeat(65))) is none
