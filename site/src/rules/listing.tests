const lines: List<Text> = [
  "Main, 01000.0, 30.0",
  "1A, 0100.0, 10.0",
  "1B, 995.0, 8.2",
  "2A, 0300.0, 12.0",
]

const mill_yard = Listing { name: "Mill Yard", allowed_gap: "1.0", meters: lines.join("\n") }

fn parse(listing: Listing) -> Building { listing.to_building("mill", ["Alder Court"]) }

fn answer(listing: Listing) -> Text {
  _ = parse(listing) catch refusal { return refusal.message() }
  "accepted"
}

fn answer_to_list(meters: [Text]) -> Text {
  answer(Listing { ..mill_yard, meters: meters.join("\n") })
}

fn answer_to_third(line: Str) -> Text { answer_to_list([lines[0], lines[1], line, lines[3]]) }

test "a reading's digits give its register, and the usual use fills its history" {
  expect parse(mill_yard) == Building {
    id: "mill",
    name: "Mill Yard",
    tolerance: 10,
    main: Meter { label: "Main", register: :bulk, start: 10_000, history: [300; 5] },
    homes: [
      Meter { label: "1A", register: :drums, start: 1000, history: [100; 5] },
      Meter { label: "1B", register: :dials, start: 9950, history: [82; 5] },
      Meter { label: "2A", register: :drums, start: 3000, history: [120; 5] },
    ],
  }
}

test "tabs, whole numbers, surrounding spaces and blank lines make no difference" {
  meters = mill_yard.meters
    .replace("30.0", "30")
    .replace(",", each("\t", " ,\u{a0}"))
    .replace("\n", each("\n", " \r\n\t\t\r\n "))
  typed = Listing { name: " Mill Yard ", allowed_gap: " 1 ", meters: "{meters}\n\n" }
  expect parse(typed) == parse(mill_yard)
}

test "a bad line is refused by its number, and says why" {
  expect answer_to_third("1A, 995.0, 8.2") == "Line 3: the label “1A” is already in the list."
  expect answer_to_third("Main, 995.0, 8.2") == "Line 3: the label “Main” is already in the list."
  for label in ["", "Flat1"] {
    expect answer_to_third("{label}, 995.0, 8.2")
      == "Line 3: the label must have 1 to 4 characters."
  }

  for line in ["1B, 995.0", "1B, 995.0, 8,2", "1B, 995.0, 8.2,", "1B 995.0 8.2"] {
    expect answer_to_third(line)
      == "Line 3: it must have three fields: label, last reading and usual use."
  }
}

test "a reading needs all of a register's digits, and its point" {
  reading =
    each("95.0", "9950", "99500", "99.50", "9950.", "000995.0", "-95.0", "9 5.0", "9.5.0", "")
  expect answer_to_third("1B, {reading}, 8.2")
    == "Line 3: the last reading must have 4, 5 or 6 digits, with a point before the last."
}

test "an allowed gap or a usual use is from 0 to 999.9, with one decimal at most" {
  for number in ["0", "0.0", "999", "999.9"] {
    expect answer_to_third("1B, 995.0, {number}") == "accepted"
    expect answer(Listing { ..mill_yard, allowed_gap: number }) == "accepted"
  }

  rule = "must be a number from 0 to 999.9, with one decimal at most."
  for number in ["-8.2", "+8", "1000", "8.25", "8.", "8.x", "1e2", "", "9223372036854775807"] {
    expect answer_to_third("1B, 995.0, {number}") == "Line 3: the usual use {rule}"
    expect answer(Listing { ..mill_yard, allowed_gap: number }) == "Allowed gap: it {rule}"
  }
}

test "the first bad line is the one that's named, and blank lines count" {
  expect answer_to_list(["", lines[0], " ", "1A", "1B"]).starts_with("Line 4: ")
}

test "a list has Main, and then 1 to 30 homes" {
  expect answer_to_list(lines[1..]) == "Line 1: the list must begin with Main."
  expect answer_to_list(lines[..each(0, 1)]) == "Meters: list Main, then at least one home."
  long = [lines[0]] + List.filled_by(31, home => "{home}, 0100.0, 10")
  expect answer_to_list(long[..each(2, 31)]) == "accepted"
  expect answer_to_list(long) == "Line 32: a building has 30 homes at most."
}

test "a name has 1 to 30 characters, and isn't in use in any case" {
  for name in ["", "  ", "x".repeat(31)] {
    expect answer(Listing { ..mill_yard, name }) == "Name: it must have 1 to 30 characters."
  }

  for name in ["Alder Court", "alder COURT"] {
    expect answer(Listing { ..mill_yard, name }) == "Name: “{name}” is already in use."
  }
}

test "an accented letter is one character, however it's typed" {
  letter = each("é", "e\u{301}")
  expect answer(Listing { ..mill_yard, name: letter.repeat(30) }) == "accepted"
  expect answer_to_third("{letter.repeat(4)}, 995.0, 8.2") == "accepted"
}

test "whatever a register shows reads back" (register: Register, number: Reading) {
  reading = Reading(number % register.capacity)
  expect parse_reading(register.show(reading)) == some((register, reading))
}

const drum_meter = Meter { label: "1A", register: :drums, start: 1000, history: [100; 5] }

test "a first reading's digits give the new register, and spaces round a figure don't count" {
  (first, register) =
    each(("000.5", Register.dials), ("0000.5", Register.drums), (" 00000.5 ", Register.bulk))
  expect FittersTag { final: " 0106.0 ", first }.to_replacement(drum_meter)
    == Replacement { final: 1060, register, first: 5 }
}

test "a final reading needs just the old register's digits, and its point" {
  final = each("106.0", "00106.0", "0106", "01060", "", "010.60", "0106,0", "+106.0", "0106.x")
  expect FittersTag { final, first: "0000.5" }.to_replacement(drum_meter) fails Refusal {
    field: :final_reading,
    ..,
  }
}

test "a first reading needs 4, 5 or 6 digits, and its point" {
  first = each("00.5", "000000.5", "-000.5", "", "00005", "00000.", ".00005", "0 00.5", "00.0.5")
  expect FittersTag { final: "0106.0", first }.to_replacement(drum_meter) fails Refusal {
    field: :first_reading,
    ..,
  }
}

test "any tag reads back as it's shown, and its final reading stays on the old register" (
  old_register: Register,
  final: Reading,
  register: Register,
  first: Reading,
) {
  given = Replacement {
    final: final % old_register.capacity,
    register,
    first: first % register.capacity,
  }

  meter = Meter { ..drum_meter, register: old_register }.replaced_by(given)
  expect FittersTag.of(meter).to_replacement(meter) == given
}
