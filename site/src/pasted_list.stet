// Reads a list of students that has been typed, or pasted from a spreadsheet. Each line has a name,
// and then a phone number and an email address in either order, if there are any.
import csv
import unicode
import ../../share/spelling
import ../../src/records { Address, Name, Phone, StudentDetails }

pub data PastedList { students: List<StudentDetails> = [], problems: List<Text> = [] }

type Unreadable { reason: Text }

pub fn read(text: Str) -> PastedList {
  var list = PastedList {}
  for index, line in text.lines() {
    if spelling.looks_empty(line) { continue }
    student = read_line(line) catch problem {
      list.problems.push("Line {index + 1}: {problem.reason}")
      continue
    }

    list.students.push(student)
  }

  list
}

fn read_line(line: Str) -> StudentDetails {
  cells = cells_of(line)
  name = Name.of(cells.first() else "")
    else fail Unreadable { reason: "begin with a name of up to 100 characters." }
  check_is_only_name(name)
  var student = StudentDetails { name }
  for cell in cells[1..] {
    if cell.is_empty() { continue }
    if student.phone.is_empty() and Phone.of(cell) is some(phone) {
      student.phone = phone
    } else if student.email.is_empty() and Address.of(cell) is some(email) {
      student.email = email
    } else {
      fail Unreadable { reason: "expected one phone number and one email, but found “{cell}”." }
    }
  }

  student
}

// A name can never be edited, and nobody leaves a locked list, so a wrong guess would last.
fn check_is_only_name(name: Str) {
  if not spelling.has_letter_or_digit(name) {
    fail Unreadable { reason: "begin with a name that has a letter or a digit." }
  }

  if name.has('@') or Phone.of(name) is not none {
    fail Unreadable { reason: "put the student's name first." }
  }

  if name.bytes.count(byte => byte.is_digit()) >= 5 {
    fail Unreadable { reason: "the name has a long number in it. Put a phone after a comma." }
  }

  if unicode.words(unicode.lower(name).replace(":", " ")).all(word => heading_words.has(word)) {
    fail Unreadable { reason: "this looks like a heading, so take it out." }
  }
}

const heading_words: List<Text> = ["name", "names", "full", "student", "students"]

// A spreadsheet puts tabs between its cells, and a name there may have a comma in it.
fn cells_of(line: Str) -> List<Text> {
  rows = csv.rows(line, if line.has('\t') { '\t' } else { ',' }) catch _ {
    fail Unreadable { reason: "check its quotation marks." }
  }

  rows.flat_map(row => row.map(cell => Text(unicode.trim(cell))))
}
