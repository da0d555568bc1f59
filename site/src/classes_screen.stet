// The classes that the user may see.
import locale
import ../../src/classes
import ./layout { StaffLayout }

view ClassesScreen() at "/classes" in StaffLayout {
  live all_classes = await Server.classes.list()

  <title>"Classes"</title>
  <h1>"Classes"</h1>
  if @all_classes.is_empty() { <p class="empty">"There are no classes yet."</p> }
  <ul class="list">
    for class in @all_classes {
      <li>
        <h2>{class.details.name}</h2>
        "{class.details.exam} · {locale.date(class.details.exam_date)}"
      </li>
    }
  </ul>
}
