// When two names count as the same, whether they're kinds' or people's.
import unicode

// Capitals, extra spaces and invisible characters don't make a name different.
pub fn as_read(name: Str) -> Text {
  var visible = ""
  for character in name.chars {
    if not unicode.is_default_ignorable(character) { visible.push_char(character) }
  }

  unicode.name_key(unicode.words(visible).join(" "))
}
