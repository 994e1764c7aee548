// The names that technicians and devices use for things. They're compared exactly as written.

// A serial, or the name of a model, a room, a position, a setting or an option. It can be part of
// a URL's path.
pub type Name = Text
  where is_label(it) and not it.contains("/") and it != "." and it != "..",
    "must be 1 to 64 bytes, with no slash, control character or space at either end"

pub type Label = Text
  where is_label(it), "must be 1 to 64 bytes, with no control character or space at either end"

fn is_label(text: Str) -> Bool {
  1 <= text.size <= 64
    and text.trim() == text
    and text.bytes.all(byte => byte >= ' ' and byte != 127)
}

expect Name.of("Rally Bar") is not none and Label.of("sw3/0/12") is not none
expect Name.of(each("", "a/b", "..", " a", "a\nb", "a".repeat(65))) is none
