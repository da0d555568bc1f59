// The follow-up list, where a tutor spends their day. A director gets everyone's.
import locale
import time
import extra/data_table { DataTable }
import widgets/tabs
import ../../src/account
import ../../src/classes
import ../../src/follow_up { FollowUpList, Pile, PileSizes }
import ../../src/roster { StudentRow }
import ./layout { StaffLayout }
import ./range_views { RangeStrip }
import ./student_cells { StudentCell, StudentColumns }
import ./student_sheet { StudentSheet }

table title_of(pile: Pile) -> Str {
  :due     => "Due now"
  :later   => "Later"
  :settled => "Settled"
}

table when_empty(pile: Pile) -> Str {
  :due     => "Nobody is due today."
  :later   => "Nobody is waiting for another try."
  :settled => "No results or refusals have been recorded yet."
}

fn size_of(pile: Pile, sizes: PileSizes) -> Int {
  match pile {
    :due => sizes.due
    :later => sizes.later
    :settled => sizes.settled
  }
}

view FollowUpScreen(edit pile: Pile = :due) at "/follow-up" in StaffLayout {
  live me = await Server.account.me()
  live list = await Server.follow_up.list(@pile)
  live all_classes = await Server.classes.list()
  live has_students = Pile.all.any(it => size_of(it, @list.sizes) > 0)

  <title>"Follow-up"</title>
  <hgroup>
    <h1>"Follow-up"</h1>
    <p>"{locale.date(@list.today, :full)}. Every answer narrows the range, pass or fail."</p>
  </hgroup>
  if @has_students {
    <RangeStrip summaries={@all_classes.filter(it => it.is_started and it.tally.waiting > 0)}/>
    <tabs.Tabs
      id="piles"
      aria-label="Lists"
      items={Pile.all}
      selected={@pile}
      on.select={@pile = value}
    >
      view label(item) {
        "{title_of(item)} " <span class="badge">"{size_of(item, @list.sizes)}"</span>
      }
    </tabs.Tabs>
    <tabs.Panel id="piles">
      <PileTable key={@pile} pile={@pile} list={@list} is_director={@me.is_director}/>
    </tabs.Panel>
  } else if @me.is_director {
    <div class="empty">
      <p>
        "There's nobody to follow up yet. Set up a class, list its students, and start its follow-up."
      </p>
      <a class="button primary" href="/classes">"Go to classes"</a>
    </div>
  } else {
    <p class="empty">
      "Your students will be here once the director starts their class's follow-up."
    </p>
  }
}

view PileTable(pile: Pile, list: FollowUpList, is_director: Bool) {
  var open_id: Text? = none
  live usual = StudentColumns(is_director)
  live columns = [
    @usual.name,
    data_table.column("class_name", "Class", filter: true),
    @usual.contact,
    @usual.tutor,
    @usual.result,
    @usual.last_contact,
    data_table.column("next_try", "Next try", hidden: pile is :settled, searchable: false),
    data_table.actions_column("Record", width: 96),
  ]
  live table = data_table.table(list.rows, row => row.id, @columns)

  <DataTable table={@table} label="Students" empty={when_empty(pile)}>
    view cell(row, field) {
      if field == "next_try" {
        <NextTry day={row.next_try} today={list.today}/>
      } else {
        <StudentCell row={row} field={field} on.open={@open_id = row.id}/>
      }
    }
  </DataTable>
  if @open_id is some(id) {
    <StudentSheet id={id} key={id} is_director={is_director} on.close={@open_id = none}/>
  }
}

view NextTry(day: time.Date?, today: time.Date) {
  planned = day else return

  if planned < today {
    <span class="danger">
      "{time.days_between(planned, today).with_noun("day", "days")} overdue"
    </span>
  } else if planned == today {
    "Today"
  } else {
    "{locale.date(planned, :month_and_day)}"
  }
}
