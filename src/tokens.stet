// Splits a record into the parts that matter, and skips its move numbers, comments and other tags.

// `marks` are "!" and "?" that stand by themselves.
pub type TokenKind = word | marks | fen_tag | unclosed_comment | unclosed_tag

pub data Token { kind: TokenKind, text: Str }

const marks = ascii_set("!?")
const digits = ascii_set("0123456789")
const name_letters = ascii_set_where(c => c.is_letter() or c.is_digit() or c == '_')
const word_ends = ascii_set_where(c => c.is_space() or c is '{' | '[')
const spaces = ascii_set_where(c => c.is_space())
const braces = ascii_set(`{}`)
const tag_signs = ascii_set(`[]"`)

// Returns the next token, and leaves `rest` after it.
pub fn next_token(edit rest: Str) -> Token? {
  loop {
    rest = rest.trim_start()
    match try rest.get(0) {
      '{' => {
        size = comment_size(rest) else return cut(edit rest, rest.size, :unclosed_comment)
        rest = rest[size..]
      }
      '[' => {
        size = tag_size(rest) else return cut(edit rest, rest.size, :unclosed_tag)
        tag = cut(edit rest, size, :fen_tag)
        if split_tag(tag.text).0 == "FEN" { return tag }
      }
      else => {
        if number_size(rest) is some(size) {
          rest = rest[size..]
          continue
        }

        size = rest.find_in(word_ends) else rest.size
        return cut(edit rest, size, if rest.skip(0, marks) == size { :marks } else { :word })
      }
    }
  }
}

fn cut(edit rest: Str, size: Size, kind: TokenKind) -> Token {
  token = Token { kind, text: rest[..size] }
  rest = rest[size..]
  token
}

// The size of the "12." or "12..." that a text starts with.
fn number_size(text: Str) -> Size? {
  number = text.skip(0, digits)
  end = text.skip(number, ".")
  if number > 0 and end - number is 1 | 3 { end } else { none }
}

// The size of the comment that a text starts with. One that's still open at the next "{" would hide
// the moves in between.
fn comment_size(text: Str) -> Size? {
  at = 1 + try text[1..].find_in(braces)
  if text[at] == '}' { at + 1 } else { none }
}

// The size of the tag that a text starts with. One that's still open at the next "[", or that goes
// on after its value, would hide the moves or the FEN tag in between.
fn tag_size(text: Str) -> Size? {
  var at = 1 + try text[1..].find_in(tag_signs)
  if text.get(at) == '"' { at = text.skip(at + try value_size(text[at..]), spaces) }
  if text.get(at) == ']' { at + 1 } else { none }
}

// The size of the quoted value that a text starts with, if it ends on the same line.
fn value_size(text: Str) -> Size? {
  var is_escaped = false
  for at in 1..text.size {
    match text[at] {
      '\n' | '\r' => return none
      _ if is_escaped => is_escaped = false
      '\\' => is_escaped = true
      '"' => return at + 1
      else => {}
    }
  }

  none
}

// A tag's name, and what follows it inside the brackets.
fn split_tag(tag: Str) -> (Str, Str) {
  inside = tag.trim_prefix("[").trim_suffix("]").trim()
  end = inside.skip(0, name_letters)
  (inside[..end], inside[end..].trim())
}

// What a tag has between its quotes.
pub fn value_of(tag: Str) -> Str? { (try split_tag(tag).1.strip_prefix(`"`)).strip_suffix(`"`) }

pub fn without_marks(word: Str) -> Str {
  var end = word.size
  while end > 0 and marks.has(word[end - 1]) { end -= 1 }
  word[..end]
}
