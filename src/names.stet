// The text that people type.
import error
import unicode

// A name that may be stored already. An older build accepted one with nothing visible.
pub type AnyName = Text
  where 1 <= it.char_count() <= 200 and is_tidy(it),
    "must have 1 to 200 characters, on one line, with no space at either end"

// A name that's being given to something.
pub type Name = AnyName where not key(it).is_empty(), "must have something visible"

// A local code or a supplier's number, which is compared exactly as it's written.
pub type Identifier = Text where 1 <= it.char_count() <= 60 and is_tidy(it)

pub fn identifier(field: Str, text: Str) -> Identifier {
  error.check_field(
    field,
    Identifier.of(text),
    "must have 1 to 60 characters, on one line, with no space at either end",
  )
}

fn is_tidy(text: Str) -> Bool {
  unicode.trim(text) == text and not text.char_list().any(char => char.is_unsafe_to_print())
}

// Two names are the same if they have the same key. It ignores case, invisible characters and
// spaces at either end, and takes any run of spaces for one. Accents count.
pub fn key(name: Str) -> Text {
  visible = unicode.split_where(name, char => unicode.is_default_ignorable(char)).join("")
  unicode.name_key(unicode.words(visible).join(" "))
}

// A key takes a while to work out, and most names that are compared haven't been retyped.
pub fn are_same(a: Str, b: Str) -> Bool { a == b or key(a) == key(b) }

expect key("Manutenção") == key("MANUTENÇÃO") and key("Manutenção") != key("Manutencao")
expect Name.of("Água e luz") is not none
expect Name.of(each("", " ", "Água ", "a\nb")) is none
