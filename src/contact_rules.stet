// The tests that `State.rules` makes of each contact that's recorded. They look inside every
// student's history, so main.stet's claim stops any export from calling them.
import server/private_rows { Private }
import ./records { Contact }
import ./state { ContactKey, State }

fn inside(stored: Private<Contact>?) -> Contact? {
  row = try stored
  row.read(private_rows.read_as(row.owner))
}

pub fn is_signed(stored: Private<Contact>?, author_id: Str, now: Moment) -> Bool {
  contact = inside(stored) else return true
  contact.author_id == author_id and contact.at == now
}

pub fn explains_any_correction(before: State, key: ContactKey, stored: Private<Contact>?) -> Bool {
  contact = inside(stored) else return true
  previous = before.contacts.all().under((key.0, key.1)).reversed().limit(1).values().first()
  inside(previous)?.outcome.is_known != true or not contact.note.is_blank()
}
