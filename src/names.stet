// Names as a reader sees them, since two that look the same can be typed differently.
import unicode

fn has_no_width(char: Char) -> Bool {
  unicode.is_default_ignorable(char) or (unicode.category(char) is :control and not char.is_space())
}

// Leaves out what has no width, and all spacing but one space between each two words.
pub fn tidy(typed: Str) -> Text {
  unicode.words(unicode.split_where(typed, has_no_width).join("")).join(" ")
}

// Two names are the same if their keys are.
pub fn key(name: Str) -> Text { unicode.name_key(tidy(name)) }

expect tidy(" A \u{200b}\tT\u{feff}eam\n") == "A Team"
expect key("Cafe\u{200b}\u{301}") == key("CAF\u{c9}")
