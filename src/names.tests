// Unicode's Default_Ignorable_Code_Point and White_Space, written out from its own lists.
fn is_invisible(code: u32) -> Bool {
  code is 0xad | 0x34f | 0x61c | 0x115f..=0x1160 | 0x17b4..=0x17b5 | 0x180b..=0x180f
    or code is 0x200b..=0x200f | 0x202a..=0x202e | 0x2060..=0x206f | 0x3164 | 0xfe00..=0xfe0f
    or code is 0xfeff | 0xffa0 | 0xfff0..=0xfff8 | 0x1bca0..=0x1bca3 | 0x1d173..=0x1d17a
    or code is 0xe0000..=0xe0fff
}

fn is_a_space(code: u32) -> Bool {
  code is 0x9..=0xd | 0x20 | 0x85 | 0xa0 | 0x1680 | 0x2000..=0x200a | 0x2028..=0x2029
    or code is 0x202f | 0x205f | 0x3000
}

test "every invisible character is ignored, every space is a space, and all others count" {
  (joined, spaced) = (key("ab"), key("a b"))
  for code in u32(0)..=0x10ffff {
    char = Char.of(code) else continue
    between = key("a{char}b")
    expect (between == joined) == is_invisible(code) and (between == spaced) == is_a_space(code)
    if is_invisible(code) or is_a_space(code) { expect Name.of("{char}") is none }
  }
}

// Each is a way of typing something, and what a reader takes it for.
table Keystroke | typed: Str        | seen: Str {
  small_a       | "a"               | "a"
  capital_a     | "A"               | "a"
  cyrillic_a    | "\u{430}"         | "\u{430}"
  accented      | "Á"               | "á"
  accent_apart  | "a\u{301}"        | "á"
  accent_far    | "a\u{34f}\u{301}" | "á"
  space         | " "               | " "
  no_break      | "\u{a0}"          | " "
  wide_space    | "\u{3000}"        | " "
  zero_width    | "\u{200b}"        | ""
  soft_hyphen   | "\u{ad}"          | ""
}

test "a name's key is what a reader sees, and a name has to show something" (
  strokes: List<Keystroke>,
) {
  typed = strokes.map(stroke => stroke.typed).join("")
  seen = strokes.map(stroke => stroke.seen).join("").words().list().join(" ")
  expect key(typed) == unicode.name_key(seen)
  if seen.is_empty() { expect Name.of(typed) is none }
}
