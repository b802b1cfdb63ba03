import ./helpers { story_at }

fn reprinted(text: Str) -> Text? { "{try Time.read(text)}" }

test reprinted {
  "0"                            => "1970-01-01T00:00:00Z"
  "-1"                           => "1969-12-31T23:59:59Z"
  "2027-01-07T10:30:00+01:30"    => "2027-01-07T09:00:00Z"
  "2027-01-07T09:00:00.1234567Z" => "2027-01-07T09:00:00.123456Z"
  "253402300799"                 => "9999-12-31T23:59:59Z"
  "253402300800"                 => none
  "1799312400000"                => none
  "2027-02-30T09:00:00Z"         => none
  "2027-01-07T09:00:00"          => none
  ""                             => none
}

test "each kind of change is read" {
  expect parse_change("add 7 60 -2") == :add(story_at(7, 60, -2))
  expect parse_change("put 7 60 -2") == :put(story_at(7, 60, -2))
  expect parse_change("  score\t7  12 ") == :set_score(7, 12)
  expect parse_change("vote 7 +1") == :vote(7, 1)
  expect parse_change("hide 7") == :hide(7)
  expect parse_change("unhide 7") == :unhide(7)
  expect parse_change("remove 7") == :remove(7)
}

test "each mistake is named" {
  expect parse_change(each("", "vote 7", "vote 7 1 1", "top")) fails Mistake.unknown_form
  expect parse_change(each("hide", "unhide 7 1", "remove 7 8")) fails Mistake.unknown_form
  expect parse_change([0xff]) fails Mistake.unknown_form
  expect parse_change(each("vote -1 1", "vote 9223372036854775808 1")) fails Mistake.bad_number
  expect parse_change(each("hide -1", "unhide x", "remove 1.5")) fails Mistake.bad_number
  expect parse_change("add 7 noon 1") fails Mistake.bad_time
  expect parse_change(each("vote 7 1.5", "score 7 9223372036854775808")) fails Mistake.bad_score
}

test parse_change {
  "put 7 1"      => fails Mistake.unknown_form
  "put 7 60 1 1" => fails Mistake.unknown_form
  "put -1 60 1"  => fails Mistake.bad_number
  "put 7 noon 1" => fails Mistake.bad_time
  "put 7 60 1.5" => fails Mistake.bad_score
}

test "a story that's printed can be added again" (number: Number, micros: i32, score: Int) {
  story = Story { number, published: Moment.epoch() + 1001us * micros, score }
  expect parse_change("add {story_line(story, :visible)}") == :add(story)
}
