// When two ids are the same, within a list and between the two lists.
import unicode

// An id as a reader sees it, with nothing invisible, and one way to write a letter or a space.
pub fn as_seen(id: Str) -> Text {
  var visible = ""
  for char in id.chars {
    if not unicode.is_default_ignorable(char) { visible.push_char(char) }
  }

  unicode.nfc(unicode.words(visible).join(" "))
}

pub spec fn is_same_id(id: Str, other: Str) -> Bool { as_seen(id) == as_seen(other) }

pub spec fn are_distinct(ids: [Text]) -> Bool {
  every at, id in ids {
    every earlier in 0..at { not is_same_id(ids[earlier], id) }
  }
}
