test "a line has a name, and then a phone and an email in either order" {
  sam = StudentDetails { name: "Sam Lee", phone: "+1 555 0101", email: "sam@example.com" }
  line = each(
    "Sam Lee, +1 555 0101, sam@example.com",
    " Sam Lee ,sam@example.com,,+1 555 0101\r\n\n",
    "Sam Lee\t+1 555 0101\tsam@example.com\t",
  )
  expect read(line) == PastedList { students: [sam] }
}

test "a name can have a comma if it's quoted, or comes from a spreadsheet" {
  expect read(each(`"Lee, Sam"`, "Lee, Sam\t")).students == [StudentDetails { name: "Lee, Sam" }]
}

test "each line that can't be read is reported by its number" {
  list = read("Name,Phone\nSam\n\n,555 0101\ntia@example.com\nUma,555 0101,555 0102\n\"Vic")
  expect list.students == [StudentDetails { name: "Sam" }]
  expect list.problems == [
    "Line 1: this looks like a heading, so take it out.",
    "Line 4: begin with a name of up to 100 characters.",
    "Line 5: put the student's name first.",
    "Line 6: expected one phone number and one email, but found “555 0102”.",
    "Line 7: check its quotation marks.",
  ]
}

test "no line is dropped in silence" (lines: List<Text>) {
  text = lines.join("\n")
  list = read(text)
  expect list.students.size + list.problems.size
    == text.lines().count(line => not spelling.looks_empty(line))
}

test "a column's heading isn't taken for a student" {
  list = read("{each("Name", "STUDENT", "Full name,,", "Student name:\t")}\nSam Lee")
  expect list.students == [StudentDetails { name: "Sam Lee" }]
  expect list.problems == ["Line 1: this looks like a heading, so take it out."]
}

test "a phone number isn't taken for part of a name" {
  expect read(each("Sam Lee 555 0101", "Sam Lee;555 0101", "Sam Lee, 555 0101\t")).students == []
}

test "whatever is between a name and a phone, the phone is read as one or the line is reported" (
  between: Text,
) {
  list = read("Sam Lee{between}555 0101")
  expect list.students.all(student => not student.name.contains("555 0101"))
  expect list.students.any(student => student.phone.ends_with("555 0101"))
    or not list.problems.is_empty()
}

table Symbol    | typed: Str | is_visible: Bool | is_letter_or_digit: Bool {
  space         | " "        | false            | false
  wide_space    | "\u{3000}" | false            | false
  left_mark     | "\u{200e}" | false            | false
  right_mark    | "\u{200f}" | false            | false
  embedding     | "\u{202a}" | false            | false
  soft_hyphen   | "\u{ad}"   | false            | false
  selector      | "\u{fe0f}" | false            | false
  hangul_filler | "\u{3164}" | false            | false
  blank_braille | "\u{2800}" | false            | false
  control       | "\u{1}"    | false            | false
  dash          | "-"        | true             | false
  apostrophe    | "ʼ"        | true             | false
  accent        | "\u{301}"  | true             | false
  emoji         | "🙂"       | true             | false
  latin         | "x"        | true             | true
  chinese       | "李"       | true             | true
  hebrew        | "\u{5d0}"  | true             | true
  digit         | "\u{967}"  | true             | true
  roman_numeral | "Ⅷ"        | true             | true
}

type Symbols = List<Symbol> where it.size <= 6

fn check_line(symbols: [Symbol]) {
  list = read("Sam\n{symbols.map(it => it.typed).join("")}\nTia")
  is_student = symbols.any(it => it.is_letter_or_digit)
  expect list.students.size == if is_student { 3 } else { 2 }
  expect list.problems.size
    == if not is_student and symbols.any(it => it.is_visible) { 1 } else { 0 }
}

test "a line is a student if it has a letter or a digit, and is skipped if nothing shows" (
  symbols: Symbols,
) {
  check_line(symbols)
  for symbol in Symbol.all { check_line([symbol]) }
}
