// Which ways of typing a name are the same name, whether it's a student's or an exam's.
import unicode

// These make no difference to it: case, with i, ı, İ and I as one letter; spaces; invisible
// characters; and the kind of apostrophe or dash. A key is its own key.
pub fn match_key(name: Str) -> Text {
  var visible = ""
  for character in name.chars {
    if is_visible(character) { visible.push_char(character) }
  }

  var key = "", is_on_i = false
  for character in unicode.nfd(unicode.name_key(visible)).chars {
    plain = plainest(character)
    if unicode.mark_category(plain) is none { is_on_i = plain == 'i' }

    // İ has been taken apart into an i and this dot.
    if not (is_on_i and plain == '\u{307}') { key.push_char(plain) }
  }

  unicode.nfc(key)
}

// It may be in any script, but has to be visible. A new student, class or exam needs one.
pub fn has_letter_or_digit(name: Str) -> Bool {
  for character in name.chars {
    is_number = unicode.category(character) is :decimal_number | :letter_number | :other_number

    // Unicode calls some apostrophes letters.
    if is_visible(character) and (is_number or unicode.is_letter(plainest(character))) {
      return true
    }
  }

  false
}

// Unlike `is_blank`, this knows direction marks, soft hyphens and the like.
pub fn looks_empty(text: Str) -> Bool {
  for character in text.chars {
    if is_visible(character) { return false }
  }

  true
}

// U+2800 is a Braille cell with no dots.
fn is_visible(character: Char) -> Bool {
  not (character.is_space()
    or unicode.is_default_ignorable(character)
    or unicode.category(character) is :control
    or character == '\u{2800}')
}

fn plainest(character: Char) -> Char {
  match character {
    'ı' => 'i'
    '’' | '‘' | '‛' | '`' | '´' | '′' | '\u{2035}' | '＇' => '\''
    'ʼ' | 'ʻ' | 'ʽ' | 'ʹ' | 'ʾ' | 'ʿ' | 'ꞌ' | '՚' | '\u{5f3}' => '\''
    '−' | '⁃' => '-'
    else => if unicode.category(character) is :dash_punctuation { '-' } else { character }
  }
}

// Puts names in order. Unlike `match_key` it keeps their spaces, so "Tax law" is before "Taxation".
pub fn sort_key(name: Str) -> Text { unicode.name_key(unicode.words(name).join(" ")) }
