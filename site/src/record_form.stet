// The form in which a tutor records what came of trying to reach a student.
import calls { Seen }
import time
import widgets/toasts
import ../../share/outcomes { Outcome, days_between_tries }
import ../../src/contacts { Standing }
import ../../src/records { Note }
import ../../src/students

table effect_of(outcome: Outcome) -> Str {
  :passed      => "Raises the low end"
  :failed      => "Lowers the high end"
  :absent      => "Confirmed, so leaves the total"
  :said_absent => "Hearsay, so stays unknown"
  :refused     => "Unknown, and not chased again"
  :no_answer   => "Unknown, and tried again"
}

pub view RecordForm(standing: Standing, on.record) {
  // The record as it was when the form opened, or last stopped them. `deciding_on` would take a
  // colleague's entry for their own if it came with a sign-in or another save.
  var seen = standing
  var chosen: Outcome? = none

  fn record(outcome: Outcome, note: Note, next_try: time.Date?) {
    // allow(unchecked-edit): no refresh changes it.
    await Server.contacts.record(Seen.of(@seen), outcome, note, next_try) catch refusal {
      // The page may not have had the change yet.
      if refusal.code == "changed_elsewhere" {
        @seen = (await Server.students.one(standing.student_id)).standing
      }

      fail refusal
    }

    toasts.show("{standing.name}: {outcome.label}", kind: :success)
    await on.record()
  }

  // A note can give a result away, so it isn't kept on the device.
  <form class="record" data-never-store="" on.submit={await record(form)}>
    <fieldset name="outcome" class="outcomes">
      <legend>
        if standing.outcome.is_known { "Correct their result" } else { "What did you learn?" }
      </legend>
      for outcome in Outcome.all {
        <label class="outcome outcome-{outcome.name}">
          <input
            type="radio"
            name="outcome"
            value={outcome.name}
            aria-label={outcome.label}
            required
            on.change={@chosen = outcome}
          />
          <span>{outcome.label}<small>{effect_of(outcome)}</small></span>
        </label>
      }
    </fieldset>
    <div>
      <label>
        {note_label(standing.outcome, @chosen)} <textarea name="note" rows="2"></textarea>
      </label>
    </div>
    if @chosen?.is_chased == true {
      <div>
        <label>
          "Try again on"
          <input type="date" name="next_try" aria-label="Try again on"/>
          <small>"Leave this empty to try in {days_between_tries} days."</small>
        </label>
      </div>
    }
    <button class="primary">"Record"</button>
  </form>
}

fn note_label(previous: Outcome, chosen: Outcome?) -> Str {
  if previous.is_known { return "Why is the result changing?" }
  if chosen is some(:absent) {
    "Who confirmed it: the student, or the exam board?"
  } else {
    "Note (optional)"
  }
}
