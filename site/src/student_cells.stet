// How a student is shown in the tables.
import extra/data_table { Column, FilterOption }
import widgets/relative_time { RelativeTime }
import ../../share/outcomes { Outcome }
import ../../src/roster { StudentRow }

// The columns that the follow-up list and a class's list both have, each in its own order.
pub data StudentColumns {
  name: Column,
  contact: Column,
  tutor: Column,
  result: Column,
  last_contact: Column,
}

pub fn StudentColumns.new(is_director: Bool) -> StudentColumns {
  outcomes = Outcome.all.map(outcome => FilterOption { value: outcome.name, label: outcome.label })
  StudentColumns {
    name: data_table.column("name", "Student"),
    contact: data_table.column("phone", "Contact", sortable: false, also_shows: ["email"]),
    tutor: data_table.column("tutor", "Tutor", filter: is_director, hidden: not is_director),
    result: data_table.column("outcome", "Result", options: outcomes, cell_class: "card-top"),
    last_contact: data_table.column("last_contact", "Last contact", searchable: false),
  }
}

pub view StudentCell(row: StudentRow, field: Str, on.open) {
  match field {
    "name" => <button class="link student-name" on.click={on.open()}>{row.name}</button>
    "class_name" => "{row.class_name}"
    "phone" => <ContactLinks phone={row.phone} email={row.email}/>
    "tutor" if row.tutor.is_empty() => <span class="warning">"No tutor"</span>
    "tutor" => "{row.tutor}"
    "outcome" if row.last_contact is none => <span class="badge">"Not tried yet"</span>
    "outcome" => <OutcomeBadge outcome={row.outcome}/>
    "last_contact" => <LastContact row={row}/>
    "actions" => {
      <button class="small" aria-label="Record for {row.name}" on.click={on.open()}>
        "Record"
      </button>
    }
    else => ""
  }
}

table tone_of(outcome: Outcome) -> Literal {
  :passed                  => "success"
  :failed                  => "danger"
  :refused or :said_absent => "warning"
  :absent                  => "primary"
  :no_answer               => ""
}

pub view OutcomeBadge(outcome: Outcome) {
  <span class="badge {tone_of(outcome)}">{outcome.label}</span>
}

view LastContact(row: StudentRow) {
  if row.last_contact is some(at) {
    <span>
      <RelativeTime at={at} is_past={true}/>
      if row.contact_count > 1 {
        <small class="muted">" · {row.contact_count} entries"</small>
      }
    </span>
  }
}

pub view ContactLinks(phone: Str, email: Str) {
  <span class="contact-links">
    if Href.tel(phone) is some(number) { <a href={number}>{phone}</a> } else { {phone} }
    if not email.is_empty() { <a href="mailto:{email}">{email}</a> }
    if phone.is_empty() and email.is_empty() { <span class="muted">"No phone or email"</span> }
  </span>
}
