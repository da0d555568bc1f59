// The rows that the server saves. A form shows the message that follows each `where`.
import time

pub type Name = Text
  where not it.is_blank() and it.char_count() <= 100, "Enter a name of up to 100 characters."

pub type Target = Int where 1 <= it <= 100, "Choose a whole percentage from 1 to 100."

pub data ClassDetails { name: Name, exam: Name, exam_date: time.Date, target: Target }

pub data Class { details: ClassDetails }
