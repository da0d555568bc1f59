// Draws names, types each in two ways, and checks that students and exams are matched just when the
// names are the same. The ways are written from NOTES.md, and share no code with the server.
import unicode
import ./helpers { class_named, earlier_key, student_named }
import ./namesakes
import ./records { ClassDetails, Name, YearKey }

// Each row has the ways to type one thing, with spaces between them.
table Piece  | ways: Str {
  i          | "i I ı İ i\u{307} I\u{307}"
  accented_i | "í Í i\u{301} ı\u{301} I\u{301}"
  e          | "e E"
  accented_e | "é É e\u{301} E\u{301} e\u{200e}\u{301}"
  z          | "z Z"
  dotted_z   | "ż Ż z\u{307}"
  double_s   | "ss SS ß ẞ"
  sigma      | "σ ς Σ"
  mountain   | "山"
  long_vowel | "ー"
  one        | "1"
  two        | "2"
  full_stop  | "."
  apostrophe | "' ’ ‘ ‛ ` ´ ′ ʼ ʻ ʹ ʾ ʿ ＇ ꞌ Ꞌ ՚ ׳"
  dash       | "- \u{2010} \u{2011} ‒ – — ― − ⁃ ﹣ － ־"
}

// Any of these may come after any piece.
const gaps: List<Text> = [
  "", " ", "\t", "\u{a0}", "\u{3000}", "\u{2028}", "\u{200b}", "\u{200d}", "\u{200e}", "\u{200f}",
  "\u{202a}", "\u{202c}", "\u{2066}", "\u{ad}", "\u{61c}", "\u{fe0f}", "\u{feff}", "\u{3164}",
  "\u{2800}", "\u{1}", "\u{7f}", "\u{e0041}",
]

data Stroke { piece: Piece, way: u8, gap: u8 }
type Strokes = List<Stroke> where it.size <= 12

fn typed(strokes: [Stroke]) -> Name {
  var text = "x"
  for stroke in strokes {
    ways = stroke.piece.ways.words().list()
    text.add("{ways[Int(stroke.way) % ways.size]}{gaps[Int(stroke.gap) % gaps.size]}")
  }

  Name(text)
}

fn year_under(exam: Name) -> YearKey { records.year_of(ClassDetails { ..class_named("A"), exam }) }

fn check_pair(first: [Stroke], second: [Stroke]) {
  are_one_name = first.map(it => it.piece) == second.map(it => it.piece)
  (a, b) = (typed(first), typed(second))
  expect (year_under(a) == year_under(b)) == are_one_name
  expect namesakes.clashes([student_named(a)], [student_named(b)]).is_empty() != are_one_name
  expect namesakes.clashes([], [student_named(a), student_named(b)]).is_empty() != are_one_name
}

test "however a name is typed, it's the same student and the same exam" (strokes: Strokes) {
  check_pair(strokes, strokes.map(it => Stroke { piece: it.piece, way: 0, gap: 0 }))
}

test "names that differ in any other way are kept apart" (first: Strokes, second: Strokes) {
  check_pair(first, second)
  check_pair(first, first.reversed())
}

test "each way to type a piece matches that piece and no other, whatever follows it" {
  (piece, other) = (each(Piece.all), each(Piece.all))
  for way in 0..piece.ways.words().list().size {
    for gap in 0..gaps.size {
      stroke = Stroke { piece, way: u8(way), gap: u8(gap) }
      check_pair([stroke], [Stroke { piece: other, way: 0, gap: 0 }])
      check_pair([stroke], [])
    }
  }
}

// Saved years and old links have only a key to go by.
fn check_keys_lead_to_year(exam: Name) {
  year = year_under(exam)
  expect records.current_key(year) == year
  expect records.current_key(earlier_key(year.0, exam)) == year
}

test "a year is found by its key, and by the one that it used to have" (
  strokes: Strokes,
  exam: Name,
) {
  check_keys_lead_to_year(typed(strokes))
  check_keys_lead_to_year(exam)
}

// No later character has a case.
test "every character matches its own capital and small forms, and keeps its year" {
  set_time_limit(2m)
  for code in 0..0x1f000 {
    exam = Name("x{Char.of(code) else continue}")
    check_keys_lead_to_year(exam)
    expect year_under(Name(unicode.upper(exam))) == year_under(exam)
    expect year_under(Name(unicode.lower(exam))) == year_under(exam)
  }
}
