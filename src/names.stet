// The name of a plant, a person, a plan or a bed.
import unicode

pub type Name = Text where is_name(it), "must have 1 to 100 printable characters"

fn is_name(text: Str) -> Bool {
  not unicode.trim(text).is_empty()
    and text.char_count() <= 100
    and not text.char_list().any(character => character.is_unsafe_to_print())
}
