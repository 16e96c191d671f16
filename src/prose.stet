// Fits text to an ordinary terminal.
import unicode/wrapping

const width = 76

// Wraps the text after `label`, with later lines indented to match.
pub fn hanging(label: Str, text: Str) -> List<Text> {
  indent = " ".repeat(label.size)
  rows = wrapping.at_spaces(text, F64(width - label.size), word => F64(word.char_count()))
  List.filled_by(rows.size, at => "{if at == 0 { label } else { indent }}{rows[at]}")
}

// Wraps each part of the text that a blank line sets off, and puts a blank line before each.
pub fn paragraphs(text: Str) -> List<Text> {
  var lines = List<Text>()
  for part in text.split_text("\n\n") {
    lines.push("")
    lines.append(hanging("", part.words().map(word => "{word}").join(" ")))
  }

  lines
}

expect paragraphs("a\nb\n\nc") == ["", "a b", "", "c"]
expect hanging(" 1. ", "{"a".repeat(71)} b") == [" 1. {"a".repeat(71)}", "    b"]
