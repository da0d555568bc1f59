// What counts as a way to reach a student.
import email { Email }

// A number is kept as it's typed, so this allows the usual punctuation.
pub fn is_phone(text: Str) -> Bool {
  text.size <= 40
    and text.bytes.count(byte => byte.is_digit()) >= 5
    and text.bytes.all(byte => byte.is_digit() or " +-./()".has(byte))
}

pub fn is_email(text: Str) -> Bool { Email.read(text) is not none }
