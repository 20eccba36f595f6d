part of quarantine

// Writes a text key as it would be inside a list: in double quotes, and with escapes. Generic code
// can't ask whether K is text, but only text gains double quotes there. Any other key is written as
// it is by itself, since a Char would gain single ones.
fn key_text<K: Key + Copy + Owned + Shown>(key: K) -> Text {
  listed = "{[key]}"
  if listed.starts_with(`["`) { listed.trim_prefix("[").trim_suffix("]") } else { "{key}" }
}

// Writes each control character and each line or paragraph separator as an escape. Keys need this
// too, since Stet only escapes the characters below a space, and none in a type's own `text`.
fn on_one_line(take text: Text) -> Text {
  claim is_one_line(result)

  // Most text has nothing to escape. Counting is faster than `any`, as it needn't stop early.
  if text.bytes.count(may_need_escape) == 0 { return text }

  var line = ""
  for c in text.chars {
    // Each pass adds an escape, which needs none itself, or a character that has none.
    invariant is_one_line(line)

    if escape_of(c) is some(escape) {
      proof needs_no_escape(escape)
      line.add(escape)
    } else {
      line.push_char(c)
    }
  }

  line
}

fn escape_of(c: Char) -> Text? {
  match c {
    '\n' => `\n`
    '\0'..='\x1f' | '\x7f' => "\\x{Int(c).hex(2)}"
    '\u{80}'..='\u{9f}' | '\u{2028}' | '\u{2029}' => "\\u\{{Int(c).hex(2)}\}"
    else => none
  }
}

// Whether a character that has an escape could start with this byte.
fn may_need_escape(byte: u8) -> Bool { byte < ' ' or byte is 0x7f | 0xc2 | 0xe2 }

// By induction on the characters.
proof fn needs_no_escape(text: [u8]) {
  require every byte in text { not may_need_escape(byte) }
  claim is_one_line(text)
  decreases text.size

  if text.size > 0 and utf8_whole(text, 0) { needs_no_escape(text[utf8_width(text[0])..]) }
}
