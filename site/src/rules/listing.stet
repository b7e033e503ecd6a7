// A building or a fitter's tag as she types it in, and the reasons to refuse one.
import unicode
import ./building { Building, main_label }
import ./meter { Meter, Reading, Register, Replacement }

const max_name_size = 30
const max_label_size = 4
pub const max_homes = 30
const number_rule = "must be a number from 0 to 999.9, with one decimal at most"

pub data Listing { name: Text = "", allowed_gap: Text = "", meters: Text = "" }

pub data FittersTag { final: Text = "", first: Text = "" }

pub table Field | title: Str {
  building_name | "Name"
  allowed_gap   | "Allowed gap"
  meters        | "Meters"
  final_reading | "Old meter’s final reading"
  first_reading | "New meter’s first reading"
}

pub data Refusal { field: Field, line: Int? = none, why: Text }

pub fn Refusal.message(self) -> Text {
  if @line is some(line) { "Line {line}: {@why}." } else { "{@field.title}: {@why}." }
}

pub fn Listing.to_building(self, id: Str, names_in_use: [Text]) -> Building {
  claim if succeeds { 1 <= result.homes.size <= 30 and result.tolerance <= 9999 }

  // A new building has charged nobody, and its registers can show their last readings.
  claim if succeeds {
    every meter in result.meters() { is_fresh(meter) }
  }

  name = parse_name(@name, names_in_use)
  tolerance = parse_volume(unicode.trim(@allowed_gap))
    else fail Refusal { field: :allowed_gap, why: "it {number_rule}" }

  meters = parse_meters(@meters)
  if meters.size < 2 {
    fail Refusal { field: :meters, why: "list Main, then at least one home" }
  }

  Building { id, name, main: meters[0], homes: meters[1..], tolerance }
}

spec fn is_fresh(meter: Meter) -> Bool {
  meter.estimates.is_empty()
    and meter.brought_forward == 0
    and meter.replaced is none
    and meter.start < meter.register.capacity
}

pub fn FittersTag.to_replacement(self, meter: Meter) -> Replacement {
  // Each figure is one that its own register can show.
  claim if succeeds {
    result.final < meter.old_register().capacity and result.first < result.register.capacity
  }

  old_register = meter.old_register()
  final = parse_reading_on(old_register, unicode.trim(@final)) else fail Refusal {
    field: :final_reading,
    why: "it must have {old_register.digit_count} digits, with a point before the last",
  }

  (register, first) = parse_reading(unicode.trim(@first)) else fail Refusal {
    field: :first_reading,
    why: "it must have 4, 5 or 6 digits, with a point before the last",
  }

  Replacement { final, register, first }
}

// What she gave for this meter earlier in the month, which is blank if it hasn't been replaced.
pub fn FittersTag.of(meter: Meter) -> FittersTag {
  removed = meter.replaced else return FittersTag {}
  FittersTag {
    final: removed.register.show(removed.final),
    first: meter.register.show(meter.start),
  }
}

fn parse_name(typed: Str, names_in_use: [Text]) -> Text {
  name = unicode.trim(typed)
  if not (1 <= unicode.grapheme_count(name) <= max_name_size) {
    fail Refusal { field: :building_name, why: "it must have 1 to {max_name_size} characters" }
  }

  if names_in_use.any(other => unicode.name_key(other) == unicode.name_key(name)) {
    fail Refusal { field: :building_name, why: "“{name}” is already in use" }
  }

  name
}

// Blank lines are counted, so that a line's number is the one that she sees.
fn parse_meters(list: Str) -> List<Meter> {
  var meters = List<Meter>()
  for index, typed in list.lines() {
    (line, text) = (index + 1, unicode.trim(typed))
    if text.is_empty() { continue }
    meter = parse_meter(line, text)
    if meters.is_empty() and meter.label != main_label {
      fail bad_line(line, "the list must begin with {main_label}")
    }

    if meters.any(other => other.label == meter.label) {
      fail bad_line(line, "the label “{meter.label}” is already in the list")
    }

    if meters.size > max_homes {
      fail bad_line(line, "a building has {max_homes} homes at most")
    }

    meters.push(meter)
  }

  meters
}

fn parse_meter(line: Int, text: Str) -> Meter {
  fields = unicode.split_where(text, symbol => symbol is ',' | '\t')
  if fields.size != 3 {
    fail bad_line(line, "it must have three fields: label, last reading and usual use")
  }

  label = unicode.nfc(unicode.trim(fields[0]))
  if not (1 <= unicode.grapheme_count(label) <= max_label_size) {
    fail bad_line(line, "the label must have 1 to {max_label_size} characters")
  }

  (register, start) = parse_reading(unicode.trim(fields[1])) else fail bad_line(
    line,
    "the last reading must have 4, 5 or 6 digits, with a point before the last",
  )

  usual =
    parse_volume(unicode.trim(fields[2])) else fail bad_line(line, "the usual use {number_rule}")

  Meter { label, register, start, history: [u32(usual); 5] }
}

fn bad_line(line: Int, why: Str) -> Refusal { Refusal { field: :meters, line, why } }

// The number of digits says which kind of register it is.
fn parse_reading(text: Str) -> (Register, Reading)? {
  if not text.has('.') { return none }
  register = try Register.all.first_where(kind => kind.digit_count == text.size - 1)
  (register, try parse_tenths(text, register.capacity))
}

fn parse_reading_on(register: Register, text: Str) -> Reading? {
  (kind, reading) = try parse_reading(text)
  if kind == register { reading } else { none }
}

fn parse_volume(text: Str) -> u16? { u16(try parse_tenths(text, 10_000)) }

// Reads "8.2" as 82, and "30" as 300.
fn parse_tenths(text: Str, below: Int) -> Int? {
  (before, after) = text.cut('.')
  decimal = after else "0"
  whole = try before.parse_digits(10)
  if decimal.size != 1 or whole >= below / 10 { return none }
  10 * whole + try decimal[0].to_digit(10)
}
