// What a director may be warned of before confirming a range, in the order that they're shown. None
// of them is a reason to refuse. The page adds the first, and the server sends the others.
import ./rates { smallest_group }

// `noun` is "class" or "year".
pub fn close_to_last(noun: Str) -> Text {
  "This {noun} has gained fewer than {smallest_group} known passes and failures since its last range, so someone who knows the students could work out a result by comparing the two."
}

pub fn small_rest(known: Int, class_names: Str) -> Text {
  results = known.with_noun("known pass or failure", "known passes and failures")
  "Subtracting classes' ranges from the year's would leave only {results}, in {class_names}, so someone who knows the students could work out a result."
}

pub fn class_differs_from_year(class_names: Str) -> Text {
  "For {class_names}, the year's range and the class's own would have different figures, fewer than {smallest_group} known passes and failures apart, so someone who knows the students could work out a result by comparing the two."
}

pub const only_new_failures = "This year has more known failures than its last range counted, and no more known passes, so comparing the two could give those failures away."
