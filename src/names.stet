// Compares the names of people, or of organizations, by how they look. Someone who was entered
// twice would have their pieces counted in two halves.
import error
import unicode

// Two names look alike if they have the same key. It's empty if the name shows nothing.
pub fn key(name: Str) -> Text {
  var visible = ""
  for c in name.chars {
    is_hidden = unicode.category(c) is :control or unicode.is_default_ignorable(c)

    // A tab is a control character too.
    if c.is_space() or not is_hidden { visible.push_char(c) }
  }

  unicode.name_key(unicode.words(visible).join(" "))
}

// Fails with 400 if the name shows nothing. The type Name can't rule that out, since such names may
// already be saved.
pub fn check_visible(name: Str) {
  error.check(not key(name).is_empty(), "A name needs a character that can be seen.")
}
