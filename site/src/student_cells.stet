// How a student is shown in the tables.
import ../../src/roster { StudentRow }

pub view StudentCell(row: StudentRow, field: Str) {
  match field {
    "name" => "{row.name}"
    "phone" => <ContactLinks phone={row.phone} email={row.email}/>
    "tutor" if row.tutor.is_empty() => <span class="warning">"No tutor"</span>
    "tutor" => "{row.tutor}"
    else => ""
  }
}

pub view ContactLinks(phone: Str, email: Str) {
  <span class="contact-links">
    if Href.tel(phone) is some(number) { <a href={number}>{phone}</a> } else { {phone} }
    if not email.is_empty() { <a href="mailto:{email}">{email}</a> }
    if phone.is_empty() and email.is_empty() { <span class="muted">"No phone or email"</span> }
  </span>
}
