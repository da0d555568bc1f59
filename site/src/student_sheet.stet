// The panel that opens over a list, with all that a tutor needs during a call.
import editing { Draft }
import icons { Icon }
import locale
import widgets/dialog
import ../../src/people { Person }
import ../../src/students { HistoryEntry, StudentFile }
import ./layout { Field, FormButtons }
import ./record_form { RecordForm }
import ./student_cells { ContactLinks, OutcomeBadge }
import ./wording

pub view StudentSheet(id: Text, is_director: Bool, on.close) {
  live file = Server.students.one(id)

  <dialog.Sheet side={:right} aria-label="Student" class="student-sheet" on.close={on.close()}>
    <button class="ghost icon close" aria-label="Close" on.click={on.close()}>
      <Icon name={icons.x}/>
    </button>
    if @file.failure is some(refusal) {
      <p class="empty">{refusal.message}</p>
    } else if @file is some(found) {
      <Student file={found} is_director={is_director} on.record={on.close()}/>
    } else {
      <div class="skeleton"></div>
    }
  </dialog.Sheet>
}

view Student(file: StudentFile, is_director: Bool, on.record) {
  var is_editing = false

  <hgroup>
    <h2>{file.standing.name}</h2>
    <p>
      {file.class_name}
      if not file.tutor.is_empty() { " · Tutor: {file.tutor}" }
    </p>
  </hgroup>
  if @is_editing {
    <WaysToReachForm file={file} on.close={@is_editing = false}/>
  } else {
    <div class="row">
      <ContactLinks phone={file.ways_to_reach.phone} email={file.ways_to_reach.email}/>
      <button
        class="ghost small end"
        aria-label="Edit phone and email"
        on.click={@is_editing = true}
      >
        <Icon name={icons.pencil}/>
        "Edit"
      </button>
    </div>
  }
  if file.is_started {
    if file.standing.outcome.is_chased and not file.ways_to_reach.email.is_empty() {
      <DraftEmailLink file={file}/>
    }
    <RecordForm standing={file.standing} on.record={on.record()}/>
    <h3>"History"</h3>
    if file.history.is_empty() { <p class="muted">"Nobody has tried to reach them yet."</p> }
    if is_director {
      <DirectorsHistory entries={file.history}/>
    } else {
      <History entries={file.history}/>
    }
  } else {
    <p class="empty">"Results can be recorded once this class's follow-up has started."</p>
  }
}

// Students who failed are the hardest to hear from, so the message is written for them.
view DraftEmailLink(file: StudentFile) {
  subject = "How did your exam go?"
  body = """
    Hello {file.standing.name},

    We're asking everyone from {file.class_name} how the exam went. Whether you passed, didn't pass this time or didn't sit it, a one-line reply helps us just as much. We only ever publish totals, with no names.

    If you'd rather not say, tell us that and we won't ask again.
    """

  <a
    class="button small draft-email"
    href="mailto:{file.ways_to_reach.email}?subject={subject}&body={body}"
  >
    <Icon name={icons.mail}/>
    "Draft an email"
  </a>
}

view WaysToReachForm(file: StudentFile, on.close) {
  var draft = Draft.of(file.ways_to_reach)

  <form
    edits={edit @draft}
    key={file.standing.student_id}
    data-never-store=""
    on.submit={
      await Server.students.update(file.standing.student_id, form)
      on.close()
    }
  >
    <div class="field-pair">
      <Field label="Phone" type="tel" value={edit @draft.phone} autocomplete="off" autofocus/>
      <Field label="Email" type="email" value={edit @draft.email} autocomplete="off"/>
    </div>
    <FormButtons accept="Save" on.cancel={on.close()}/>
  </form>
}

// Only a director may read the team's addresses.
view DirectorsHistory(entries: List<HistoryEntry>) {
  live team = Server.people.list()

  <History entries={entries} team={@team else []}/>
}

view History(entries: List<HistoryEntry>, team: List<Person> = []) {
  <ol class="history">
    for i, entry in entries key i {
      author = team.first_where(person => person.id == entry.author_id)
      <HistoryItem entry={entry} author={author.map(it => wording.who(it)) else entry.author}/>
    }
  </ol>
}

view HistoryItem(entry: HistoryEntry, author: Str) {
  <li>
    <OutcomeBadge outcome={entry.outcome}/>
    if not entry.note.is_blank() { <p>{entry.note}</p> }
    <small class="muted">
      "{author} · {locale.date_time(entry.at)}"
      if entry.next_try is some(day) { " · next try {locale.date(day, :month_and_day)}" }
    </small>
  </li>
}
