// A Python file's text with plain LF line endings, and what's needed to write it back in its style.

const byte_order_mark = "\u{feff}"

pub type SourceFile { pub readonly text: Text, has_mark: Bool, has_crlf: Bool }

// Python reads CR LF and a lone CR as LF, even inside a string, so this changes no meaning.
pub fn SourceFile.new(contents: Str) -> SourceFile {
  SourceFile {
    text: contents.trim_prefix(byte_order_mark).replace("\r\n", "\n").replace("\r", "\n"),
    has_mark: contents.starts_with(byte_order_mark),
    has_crlf: contents.contains("\r\n"),
  }
}

pub fn SourceFile.in_same_style(self, text: Str) -> Text {
  (if @has_mark { byte_order_mark } else { "" })
    + text.replace("\n", if @has_crlf { "\r\n" } else { "\n" })
}

test "a file comes back as it was" {
  contents = each("a\nb\n", "a\r\nb", "\u{feff}a\r\nb\r\n")
  file = SourceFile.new(contents)
  expect file.text.starts_with("a\nb") and file.in_same_style(file.text) == contents
}
