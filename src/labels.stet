// The names of markers and crews.
import unicode

// Two names have one key if they differ only in case, in how wide their spaces are, or in what's
// invisible. Unlike in a person's name, punctuation counts, since "1.10" and "11.0" are two
// markers.
pub fn key_of(name: Str) -> Text {
  var visible = ""
  for char in name.chars {
    if not unicode.is_default_ignorable(char) { visible.push_char(char) }
  }

  unicode.name_key(unicode.words(visible).join(" "))
}

expect key_of(" Ramp\u{a0} 1\u{200b}") == key_of("ramp 1") and key_of("1.10") != key_of("11.0")
