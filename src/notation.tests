fn reprinted(text: Str) -> Text? { "{try Time.read(text)}" }

test reprinted {
  "0"                            => "1970-01-01T00:00:00Z"
  "-1"                           => "1969-12-31T23:59:59Z"
  "2027-01-07T10:30:00+01:30"    => "2027-01-07T09:00:00Z"
  "2027-01-07T09:00:00.1234567Z" => "2027-01-07T09:00:00.123456Z"
  "253402300799"                 => "9999-12-31T23:59:59Z"
  "253402300800"                 => none
  "1799312400000"                => none
  "2027-02-30T09:00:00Z"         => none
  "2027-01-07T09:00:00"          => none
  ""                             => none
}
