// Lays out sentences for a terminal.
import printf

const width = 88

pub fn counted(count: Int, noun: Str) -> Text {
  "{count.with_commas()} {noun}{if count == 1 { "" } else { "s" }}"
}

pub fn paragraph(text: Str) -> Text { wrap(text, "") }

pub fn bullet(text: Str) -> Text { wrap(text, "  - ") }

pub fn sub_bullet(text: Str) -> Text { wrap(text, "      * ") }

// Breaks text into lines, and indents the later ones to match the marker that begins the first.
fn wrap(text: Str, marker: Str) -> Text {
  var wrapped = "", line = "{marker}"
  for word in printf.replace_control_chars(text).words() {
    if line.size > marker.size and line.char_count() + 1 + word.char_count() > width {
      wrapped += "{line}\n"
      line = " ".repeat(marker.size)
    }

    line += if line.size > marker.size { " {word}" } else { word }
  }

  "{wrapped}{line}\n"
}
