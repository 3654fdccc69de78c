import ./helpers { at, schedule_of }

const oslo = "CET-1CEST,M3.5.0,M10.5.0/3"

test "a schedule may have comments, blank lines and each form of time" {
  text = "\u{feff}# Monday\r\nLaser 11:00\r\n\n  Europé\t11:05:30 \n49er 2027-03-01T13:00:00+01:00"
  expect schedule_of(text).fleets == [
    Fleet { name: "Laser", start: at("11:00:00") },
    Fleet { name: "Europé", start: at("11:05:30") },
    Fleet { name: "49er", start: at("12:00:00") },
  ]
}

test "a line may end with a preparatory flag, in any case" {
  text = "A 11:00\nB 11:05 p\nC 11:10 I\nD 11:15\tz \nE 11:20 U\nF 2027-03-01T11:25:00Z BlacK"
  expect schedule_of(text).fleets.map(fleet => fleet.flag) == [:p, :p, :i, :z, :u, :black]
}

test "a time of day is local, and on the local date" {
  local = zone.parse_posix(oslo) else panic("the zone is valid")
  expect parse("Laser 11:00", local, at("23:30:00")).fleets[0].start == at("10:00:00") + 24h
}

test "a time that the clocks skip or repeat is refused" {
  local = zone.parse_posix(oslo) else panic("the zone is valid")
  now = time.parse(each("2027-03-28T00:00:00Z", "2027-10-31T00:00:00Z")) else panic("it's valid")
  expect parse("Laser 02:30", local, now) fails Invalid { line_number: 1, problem: :unclear_time }
}

fn mistake_in(text: Str) -> Text {
  _ = schedule_of(text) catch e { return "{e.line_number} {e.problem.name}" }
  "none"
}

test mistake_in {
  "Laser 11:00\nFinn 11:05"    => "none"
  "Laser 11:00\nFinn 11:04:59" => "2 too_soon"
  "Laser 11:00\nFinn 11:00"    => "2 too_soon"
  "Laser 11:00\n\nFinn 10:00"  => "3 too_soon"
  "Laser 11:00\nLaser 12:00"   => "2 repeated_fleet"
  "Laser"                      => "1 bad_line"
  "Laser Radial 11:00"         => "1 bad_line"
  "La\u{1b}ser 11:00"          => "1 bad_name"
  "Laser 24:00"                => "1 bad_time"
  "Laser 1969-12-31T23:59:59Z" => "1 bad_time"
  "Laser 9999-12-31T23:59:59Z" => "none"
  "Laser 11:00 Q"              => "1 bad_flag"
  "Laser 11:00 U Z"            => "1 bad_flag"
  "Laser 11:00 # first"        => "1 bad_flag"
  "Laser Radial 11:00 U"       => "1 bad_line"
  "Laser 24:00 Q"              => "1 bad_line"
  "Laser 24:00 U"              => "1 bad_time"
  "La\u{1b}ser 11:00 U"        => "1 bad_name"
  ""                           => "1 no_fleets"
  "# Monday\n"                 => "2 no_fleets"
}

test "starts that aren't exactly 5 minutes apart need 10 seconds more" {
  extra = each(1us, 200ms, 1s, 10s - 1us, 10s, 11s)
  expect mistake_in("Laser 11:00\nFinn {at("11:05:00") + extra}")
    == if extra < 10s { "2 nearly_rolling" } else { "none" }
}

test "a name may have up to 100 bytes" {
  expect mistake_in("x".repeat(100) + " 11:00") == "none"
  expect mistake_in("x".repeat(101) + " 11:00") == "1 bad_name"
}

table Start  | word: Str                   | is_time: Bool {
  minutes    | "11:00"                     | true
  seconds    | "11:00:30"                  | true
  in_full    | "2027-03-28T11:00:00+02:00" | true
  skipped    | "02:30"                     | true
  impossible | "24:00"                     | false
  prose      | "is"                        | false
  missing    | ""                          | false
}

table Piece | text: Str               | is_digits: Bool {
  digit     | "1"                     | true
  zero      | "0"                     | true
  huge      | "123456789012345678901" | true
  letters   | "er"                    | false
  sign      | "+"                     | false
  hash      | "#"                     | false
}

test "a line with # is refused if it reads as a numbered fleet, and is otherwise a comment" (
  name: List<Piece>,
  start: Start,
  is_indented: Bool,
  has_more: Bool,
) {
  // The clocks go forward at 02:00 on this day.
  local = zone.parse_posix(oslo) else panic("the zone is valid")
  now = time.parse("2027-03-28T00:00:00Z") else panic("it's valid")
  line = (if is_indented { " \t#" } else { "#" }) + name.map(piece => piece.text).join("")
  text = "Laser 10:00\n{line}\t{start.word}{if has_more { " U and more" } else { "" }}"
  if not name.is_empty() and name.all(piece => piece.is_digits) and start.is_time {
    expect parse(text, local, now) fails Invalid { line_number: 2, problem: :numbered_fleet }
  } else {
    expect parse(text, local, now).fleets.map(fleet => fleet.name) == ["Laser"]
  }
}
