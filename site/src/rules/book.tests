import ./meter { Reading }
import ./samples { sample }
import ./visit { Finding }

// Looks at each meter twice, which settles any verdict, and returns the last home's use.
fn read_and_close(edit book: Book, readings: [Reading?]) -> Int {
  building = copy book.building
  for i, meter in building.meters() {
    for _ in 0..2 {
      book.visit.enter(building, [Finding { meter, reading: readings[i] }])
    }
  }

  used = book.visit.now.tally.use_of(building.homes[2]).tenths
  report = "Report {book.month()}"
  expect book.close_month(report)
  used
}

test "a month can't be closed while it's unfinished, or needs a recheck" {
  var book = Book(1, sample)
  for i, reading in [500_300, 1438, 42_162, 7280] {
    book.visit.enter(sample, [Finding { meter: sample.meters()[i], reading }])
    expect not book.close_month("Report") and book.month() == 1
  }
}

test "a real use joins the history, but neither an estimate nor its catch-up does" {
  var book = Book(1, sample)
  _ = read_and_close(edit book, [500_303, 1348, 42_162, none])
  expect book.building.homes[2] == Meter { ..sample.homes[2], estimates: [100] }
  expect read_and_close(edit book, [500_610, 1451, 42_262, 7387]) == 107
  expect book.building.meters().map(meter => meter.history) == [
    [300, 300, 300, 303, 307],
    [100, 100, 100, 98, 103],
    [100, 100, 100, 102, 100],
    [100, 100, 100, 100, 100],
  ]
  expect book.building.homes[2] == Meter { ..sample.homes[2], start: 7387 }
  expect book.reports == ["Report 1", "Report 2"] and book.visit == Visit()
}

test "the history holds the largest use that a register can count" {
  var book = Book(1, sample)
  _ = read_and_close(edit book, [499_999, 1348, 42_162, 7280])
  expect book.building.main.history[4] == 999_999
}

test "from one real reading to any later one, the uses add up to the water, through rollovers" (
  months: [(u8, Bool); 8],
) {
  var book = Book(1, sample), flowed = 0, billed = 0
  for (water, is_locked) in months {
    flowed += 4 * Int(water)
    shown: Reading? = if is_locked { none } else { (7180 + flowed) % 10_000 }
    billed += read_and_close(edit book, [500_000 + flowed, 1250, none, shown])
    book = json.decode<Book>(json.encode(book))
    if not is_locked { expect billed == flowed }
  }
}
