// The panel that opens over a list, with all that a tutor needs during a call.
import icons { Icon }
import locale
import widgets/dialog
import ../../src/students { HistoryEntry, StudentFile }
import ./record_form { RecordForm }
import ./student_cells { ContactLinks, OutcomeBadge }

pub view StudentSheet(id: Text, on.close) {
  live file = Server.students.one(id)

  <dialog.Sheet side={:right} aria-label="Student" class="student-sheet" on.close={on.close()}>
    <button class="ghost icon close" aria-label="Close" on.click={on.close()}>
      <Icon name={icons.x}/>
    </button>
    if @file.failure is some(refusal) {
      <p class="empty">{refusal.message}</p>
    } else if @file is some(found) {
      <Student file={found} on.record={on.close()}/>
    } else {
      <div class="skeleton"></div>
    }
  </dialog.Sheet>
}

view Student(file: StudentFile, on.record) {
  <hgroup>
    <h2>{file.details.name}</h2>
    <p>
      {file.class_name}
      if not file.tutor.is_empty() { " · Tutor: {file.tutor}" }
    </p>
  </hgroup>
  <ContactLinks phone={file.details.phone} email={file.details.email}/>
  if file.is_started {
    <RecordForm standing={file.standing} on.record={on.record()}/>
    <h3>"History"</h3>
    if file.history.is_empty() { <p class="muted">"Nobody has tried to reach them yet."</p> }
    <ol class="history">
      for i, entry in file.history key i { <HistoryItem entry={entry}/> }
    </ol>
  } else {
    <p class="empty">"Results can be recorded once this class's follow-up has started."</p>
  }
}

view HistoryItem(entry: HistoryEntry) {
  <li>
    <OutcomeBadge outcome={entry.outcome}/>
    if not entry.note.is_blank() { <p>{entry.note}</p> }
    <small class="muted">
      "{entry.author} · {locale.date_time(entry.at)}"
      if entry.next_try is some(day) { " · next try {locale.date(day, :month_and_day)}" }
    </small>
  </li>
}
