// Someone who was listed twice would be counted twice. A phone or an email can be corrected, so
// only a director can say that two students with one name are different people.
import calls
import unicode
import ../share/spelling
import ./records { StudentDetails }

// Everyone who would have one name: those who are in the class, and those who are being added. A
// director confirms the whole of it, so their word doesn't cover anyone who joins it later.
pub data Clash { listed: List<StudentDetails> = [], pasted: List<StudentDetails> = [] }

spec fn named(students: [StudentDetails], name: Str) -> [StudentDetails] {
  students.filter(it => name_to_match(it) == name)
}

// Each newcomer is the only one with their name, or `found` has just those who would share it.
pub spec fn has_every_clash(
  found: [Clash],
  listed: [StudentDetails],
  newcomers: [StudentDetails],
) -> Bool {
  every details in newcomers {
    old_ones = named(listed, name_to_match(details))
    new_ones = named(newcomers, name_to_match(details))
    old_ones.size + new_ones.size <= 1
      or found.any(clash => clash.listed == old_ones and clash.pasted == new_ones)
  }
}

// Fails unless the newcomers may be added.
pub fn check_confirmed(listed: [StudentDetails], newcomers: [StudentDetails], confirmed: [Clash]) {
  // Nobody gains a namesake unless the director confirmed just those who would have that name.
  claim if succeeds { has_every_clash(confirmed, listed, newcomers) }

  check_all_new(listed, newcomers)
  covered = Set.of(confirmed)
  for clash in clashes(listed, newcomers) {
    if not covered.has(clash) {
      fail calls.invalid(
        "Nobody was added. First confirm that the students who share a name are different people."
      ).with_code("namesakes")
    }
  }
}

pub fn clashes(listed: [StudentDetails], newcomers: [StudentDetails]) -> List<Clash> {
  claim has_every_clash(result, listed, newcomers)

  var by_name = Map<Text, Clash>()
  for at, details in newcomers {
    invariant every name: Text { by_name.has(name) == (named(newcomers[..at], name).size > 0) }
    invariant every name, clash in by_name {
      clash.listed.is_empty() and clash.pasted == named(newcomers[..at], name)
    }

    by_name.get_or_insert(name_to_match(details), Clash {}).pasted.push(details)
  }

  for at, details in listed {
    invariant every newcomer in newcomers { by_name.has(name_to_match(newcomer)) }
    invariant every name, clash in by_name {
      clash.listed == named(listed[..at], name) and clash.pasted == named(newcomers, name)
    }

    if edit by_name.get(name_to_match(details)) is some(clash) { clash.listed.push(details) }
  }

  by_name.values().filter(clash => clash.listed.size + clash.pasted.size > 1)
}

// The same name, phone and email can't be confirmed as someone else. A name by itself can.
fn check_all_new(listed: [StudentDetails], newcomers: [StudentDetails]) {
  var identities = Set.of(listed.map(identity))
  for details in newcomers {
    if details.phone.is_empty() and details.email.is_empty() { continue }
    if identities.has(identity(details)) {
      fail calls.invalid("{details.name} would be on this class's list twice, so nobody was added.")
    }

    identities.add(identity(details))
  }
}

fn identity(details: StudentDetails) -> (Text, List<u8>, Text) {
  digits = details.phone.bytes.filter(byte => byte.is_digit())
  (name_to_match(details), digits, unicode.lower(details.email))
}

fn name_to_match(details: StudentDetails) -> Text { spelling.match_key(details.name) }
