import ./meter { Reading, Register }
import ./samples { sample }
import ./visit { Finding }

// Looks at each meter twice, which settles any verdict, and returns the last home's use.
fn read_and_close(edit book: Book, readings: [Reading?]) -> Int {
  building = book.standing()
  for i, meter in building.meters() {
    for _ in 0..2 {
      book.visit.enter(building, [Finding { meter, reading: readings[i] }])
    }
  }

  used = book.visit.now.tally.use_of(building.homes[2]).tenths
  report = "Report {book.month()}"
  expect book.close_month(report)
  used
}

test "a month can't be closed while it's unfinished, or needs a recheck" {
  var book = Book(1, sample)
  for i, reading in [500_300, 1438, 42_162, 7280] {
    book.visit.enter(sample, [Finding { meter: sample.meters()[i], reading }])
    expect not book.close_month("Report") and book.month() == 1
  }
}

test "a real use joins the history, but neither an estimate nor its catch-up does" {
  var book = Book(1, sample)
  _ = read_and_close(edit book, [500_303, 1348, 42_162, none])
  expect book.building.homes[2] == Meter { ..sample.homes[2], estimates: [100] }
  expect read_and_close(edit book, [500_610, 1451, 42_262, 7387]) == 107
  expect book.building.meters().map(meter => meter.history) == [
    [300, 300, 300, 303, 307],
    [100, 100, 100, 98, 103],
    [100, 100, 100, 102, 100],
    [100, 100, 100, 100, 100],
  ]
  expect book.building.homes[2] == Meter { ..sample.homes[2], start: 7387 }
  expect book.reports == ["Report 1", "Report 2"] and book.visit == Visit()
}

test "the history holds the largest use that a register can count" {
  var book = Book(1, sample)
  _ = read_and_close(edit book, [499_499, 1348, 42_162, 7280])
  expect book.building.main.history[4] == 999_499
}

test "from one real reading to any later one, the uses add up to the water, through rollovers" (
  months: [(u8, Bool); 8],
) {
  var book = Book(1, sample), flowed = 0, billed = 0
  for (water, is_locked) in months {
    flowed += 4 * Int(water)
    shown: Reading? = if is_locked { none } else { (7180 + flowed) % 10_000 }
    billed += read_and_close(edit book, [500_000 + flowed, 1250, none, shown])
    book = json.decode<Book>(json.encode(book))
    if not is_locked { expect billed == flowed }
  }
}

fn replace_last_home(edit book: Book, replacement: Replacement) {
  building = book.standing()
  book.visit.enter(building, [Finding { meter: building.main, reading: building.main.start }])
  book.visit.replace_meter(building.homes[2], replacement)
}

test "a corrected tag is measured from the old meter, which is forgotten when the month closes" {
  var book = Book(1, sample)
  replace_last_home(edit book, Replacement { final: 7777, register: :bulk, first: 50 })
  replace_last_home(edit book, Replacement { final: 7240, register: :drums, first: 5 })
  expect read_and_close(edit book, [500_303, 1348, 42_162, 55]) == 110
  expect book.standing().homes[2]
    == Meter { label: "C", register: :drums, start: 55, history: [100, 100, 100, 100, 110] }
}

test "closing forgets a locked home's old meters, but their water is still charged" {
  var book = Book(1, sample)
  replace_last_home(edit book, Replacement { final: 7240, register: :drums, first: 5 })
  expect read_and_close(edit book, [500_300, 1350, 42_160, none]) == 100
  expect book.standing().homes[2].replaced is none
  replace_last_home(edit book, Replacement { final: 125, register: :dials, first: 9990 })
  expect read_and_close(edit book, [500_600, 1450, 42_260, none]) == 100
  expect read_and_close(edit book, [500_900, 1550, 42_360, 123]) == 60 + 120 + 133 - 200
  expect read_and_close(edit book, [501_200, 1650, 42_460, 224]) == 101
}

// A new meter is fitted `below_top` tenths short of rolling over, after `water_before` has flowed.
data Fitting { water_before: u8, register: Register, below_top: u8 }

data Month { fitting: Fitting?, water: u8, is_locked: Bool }

// In each month that she gets in, she reads too high by that month's one of `excesses`.
fn expect_bills_to_follow_the_water(months: [Month; 8], excesses: [u8; 8]) {
  var book = Book(1, sample), register = Register.dials, shown = 7180, flowed = 0, billed = 0
  for i, month in months {
    if month.fitting is some(fitter) {
      final = (shown + fitter.water_before) % register.capacity
      flowed += fitter.water_before
      register = fitter.register
      shown = (-Int(fitter.below_top)).floor_mod(register.capacity)
      replace_last_home(edit book, Replacement { final, register, first: shown })
    }

    flowed += month.water
    shown = (shown + month.water) % register.capacity
    reading: Reading? = if month.is_locked {
      none
    } else {
      (shown + excesses[i]) % register.capacity
    }

    billed += read_and_close(edit book, [500_000 + flowed, 1250, none, reading])
    book = json.decode<Book>(json.encode(book))
    if not month.is_locked { expect billed == flowed + excesses[i] }
    expect book.building.homes[2].usual_use() <= 3 * 255
  }
}

test "the uses add up to the water through any new meters, whether or not the home is locked" (
  months: [Month; 8],
) {
  expect_bills_to_follow_the_water(months, [0; 8])
}

test "a reading that's a little too high costs a home just that much, until the next one" (
  months: [Month; 8],
  excesses: [u8; 8],
) {
  expect_bills_to_follow_the_water(months, excesses)
}
