import ./samples { home_a, home_b, home_c, main_meter, sample }

fn read(edit visit: Visit, meter: Meter, reading: Reading?) {
  visit.enter(sample, [Finding { meter, reading }])
}

test "she starts at the main meter, and comes back for a home that she skipped" {
  var visit = Visit()
  visit.go_to(home_b)
  expect visit.now.at == "Main"
  read(edit visit, main_meter, 500_300)
  expect visit.now.at == "A"
  visit.go_to(home_b)
  read(edit visit, home_b, 42_162)
  expect visit.now.at == "C"
  read(edit visit, home_c, none)
  expect visit.now.at == "A"
  read(edit visit, home_a, 1348)
  expect visit.now.at is none
}

test "a walk goes from stop to stop, and drops those not in doubt when the gap closes" {
  var visit = Visit()
  for i, reading in [500_300, 1438, 42_162, 7280] { read(edit visit, sample.meters()[i], reading) }
  visit.start_walk(["C", "A", "Main"])
  expect visit.now.at == "C"
  read(edit visit, home_c, 7280)
  expect visit.now.at == "A" and visit.now.walk == ["A", "Main"]
  read(edit visit, home_a, 1348)
  expect visit.now.at is none and visit.now.walk.is_empty()
  visit.undo()
  expect visit.now.at == "A" and visit.now.walk == ["A", "Main"]
}

type Position = Int where 0 <= it <= 3

type Step =
  | enter(Position, Reading?)
  | replace(Position, Replacement)
  | start_over
  | go_to(Position)
  | walk
  | result
  | undo
  | reload

fn noted(visit: Visit) -> Text {
  json.encode(visit.now.tally) + json.encode(visit.now.replacements)
}

test "undo goes back through every earlier tally" (steps: List<Step>) {
  var visit = Visit(), earlier = List<Text>()
  for step in [Step.enter(0, 500_300)] + steps {
    before = noted(visit)
    has_reading = sample.meters().map(meter => visit.now.tally.taken(meter) is not none)
    match step {
      :enter(at, reading) => read(edit visit, sample.meters()[at], reading)
      :replace(at, replacement) => visit.replace_meter(sample.meters()[at], replacement)
      :start_over => visit.start_over()
      :go_to(at) => visit.go_to(sample.meters()[at])
      :walk => visit.start_walk(["Main"])
      :result => visit.show_result()
      :undo => visit.undo()
      :reload => visit = json.decode<Visit>(json.encode(visit))
    }

    match step {
      :enter(_, _) | :start_over => earlier.push(before)
      :replace(at, _) if not has_reading[at] and (at == 0 or has_reading[0]) => earlier.push(before)
      :undo => expect noted(visit) == (earlier.pop() else before)
      else => expect noted(visit) == before
    }
  }
}

test "a step of several findings puts each on its own meter, in whatever order they come" {
  var visit = Visit()
  read(edit visit, main_meter, 500_300)
  visit.enter(sample, [
    Finding { meter: home_c, reading: 7280 },
    Finding { meter: home_a, reading: none },
  ])
  expect sample.meters().map(meter => visit.now.tally.use_of(meter).figure())
    == ["30.0", "≈ 10.0", "0.0", "10.0"]
  expect visit.meter_in(sample) == home_b
}
