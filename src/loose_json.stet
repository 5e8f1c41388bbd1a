// Makes JSON of what a script writes when it pastes text and numbers into a template.
import json

const word_characters =
  ascii_set_where(c => c is 'a'..='z' | 'A'..='Z' | '0'..='9' | '+' | '-' | '.')

const line_breaks = ascii_set("\r\n")

// Quoted text may hold any bytes, and ends at the first quotation mark that no backslash escapes. A
// bare word that isn't a JSON number becomes null. Comments and trailing commas are dropped. Any
// other mistake is left for the parser to refuse.
pub fn to_strict(bytes: [u8]) -> List<u8> {
  text = bytes.utf8_lossy()
  var out = List<u8>(), rest = text.bytes
  while not rest.is_empty() {
    used = match rest {
      ['"', ..] => add_quoted(edit out, rest)
      [first, ..] if word_characters.has(first) => add_word(edit out, rest)
      else => {
        size = comment_size(rest) else 1
        out.extend(rest[..size])
        size
      }
    }

    rest = rest[used..]
  }

  json.make_strict(out, :null)
}

// A quotation mark in a comment doesn't begin any text.
fn comment_size(rest: [u8]) -> Int? {
  match rest {
    ['/', '/', ..] => rest.find_in(line_breaks) else rest.size
    ['/', '*', ..] => if rest[2..].find_bytes("*/") is some(inside) {
      inside + 4
    } else {
      rest.size
    }
    else => none
  }
}

// Adds the word that `rest` begins with, and returns how many of its bytes that took.
fn add_word(edit out: List<u8>, rest: [u8]) -> Int {
  word = rest[..rest.skip(0, word_characters)]
  is_number = word.utf8() is some(text) and json.Number.of(text) is not none
  out.extend(if is_number { word } else { "null".bytes })
  word.size
}

// Adds the quoted text that `rest` begins with, and returns how many of its bytes that took. A
// backslash that begins none of JSON's escapes stands for itself, so "u\p" isn't "up".
fn add_quoted(edit out: List<u8>, rest: [u8]) -> Int {
  out.push('"')
  var at = 1
  while at < rest.size {
    if starts_with_escape(rest[at..]) {
      out.extend(rest[at..at + 2])
      at += 2
      continue
    }

    byte = rest[at]
    if byte < ' ' or byte == '\\' { out.extend("\\u{Int(byte).hex(4)}") } else { out.push(byte) }
    at += 1
    if byte == '"' { break }
  }

  at
}

fn starts_with_escape(rest: [u8]) -> Bool {
  match rest {
    ['\\', '"' | '\\' | '/' | 'b' | 'f' | 'n' | 'r' | 't', ..] => true
    ['\\', 'u', ..] => rest.slice(2, 6)?.parse_digits(16) is not none
    else => false
  }
}

test "quoted text keeps JSON's escapes, and its other bytes stand for themselves" {
  (written, meant): (Str, Str) = each(
    (`"\"\\\/\b\f\n\r\t\u00E9\ud83d\ude00"`, "\"\\/\u{8}\u{c}\n\r\té😀"),
    ("\"a\r\n\t\0\"", "a\r\n\t\0"),
    (`"C:\probe\\"`, `C:\probe\`),
    (`"\u12"`, `\u12`),
    (`"\u+123 // nan,]"`, `\u+123 // nan,]`),
  )
  expect json.decode<Text>(to_strict(written)) == meant
}

expect to_strict("[1.5e+3, -0, 01, +Inf, up]") == "[1.5e+3, -0, null, null, null]".bytes

test "a comment may have a quotation mark" {
  comment = each("// 5\" disk\n", "// 5\" disk\r", `/* 5" disk */`, `/*/ " */`, "/**/")
  expect json.decode<List<Text?>>(to_strict("[up{comment}, \"up\",]")) == [none, "up"]
}
