// Someone who was listed twice would be counted twice. A phone or an email can be corrected, so
// only a director can say that two students with one name are different people.
import calls
import unicode
import ./records { StudentDetails }

// Everyone who would have one name: those who are in the class, and those who are being added. A
// director confirms the whole of it, so their word doesn't cover anyone who joins it later.
pub data Clash { listed: List<StudentDetails> = [], pasted: List<StudentDetails> = [] }

// Fails unless the newcomers may be added.
pub fn check_confirmed(listed: [StudentDetails], newcomers: [StudentDetails], confirmed: [Clash]) {
  check_all_new(listed, newcomers)
  covered = Set.of(confirmed)
  for clash in clashes(listed, newcomers) {
    if not covered.has(clash) {
      fail calls.invalid(
        "Nobody was added. First confirm that the students who share a name are different people."
      ).with_code("namesakes")
    }
  }
}

pub fn clashes(listed: [StudentDetails], newcomers: [StudentDetails]) -> List<Clash> {
  var by_name = Map<Text, Clash>()
  for details in newcomers {
    by_name.get_or_insert(name_key(details), Clash {}).pasted.push(details)
  }

  for details in listed {
    if edit by_name.get(name_key(details)) is some(clash) { clash.listed.push(details) }
  }

  by_name.values().filter(clash => clash.listed.size + clash.pasted.size > 1)
}

// The same name, phone and email can't be confirmed as someone else.
fn check_all_new(listed: [StudentDetails], newcomers: [StudentDetails]) {
  var identities = Set.of(listed.map(identity))
  for details in newcomers {
    if identities.has(identity(details)) {
      fail calls.invalid("{details.name} would be on this class's list twice, so nobody was added.")
    }

    identities.add(identity(details))
  }
}

fn identity(details: StudentDetails) -> (Text, List<u8>, Text) {
  digits = details.phone.bytes.filter(byte => byte.is_digit())
  (name_key(details), digits, unicode.lower(details.email))
}

fn name_key(details: StudentDetails) -> Text {
  unicode.name_key(unicode.words(details.name).join(" "))
}
