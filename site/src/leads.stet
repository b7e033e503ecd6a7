// The reasons for a recheck walk. They're only words, and offer no way to accept a guess.
import ./rules/building { Building }
import ./rules/slips { Guess }
import ./rules/tally { Tally }
import ./rules/verdict { Lead }
import ./volume { Volume }

pub view Leads(building: Building, tally: Tally, leads: [Lead]) {
  <ol aria-label="Recheck walk">
    for i, lead in leads key i {
      <li>
        <h3>{title(lead)}</h3>
        match lead {
          :slip(found) => {
            for j, guess in found.guesses key j { <GuessLine guess={guess}/> }
            <p>"That would leave " <Volume amount={found.totals_if_right(building, tally).gap}/></p>
          }
          :odd_use(meter) => <p>
            <b>{meter.label}</b> " used " <Volume amount={tally.use_of(meter)}/>
          </p>
          :changed(meter) => <p>
            <b>{meter.label}</b> " has had only one look at its new reading"
          </p>
          :main_unconfirmed(_) => <p>"The whole tally rests on that one reading"</p>
          :home_unconfirmed(meter) => <p><b>{meter.label}</b> " hasn’t read the same twice yet"</p>
        }
      </li>
    }
  </ol>
}

fn title(lead: Lead) -> Text {
  match lead {
    :slip(found) => {
      var titles = List<Text>()
      for guess in found.guesses {
        if not titles.has(guess.slip.title) { titles.push(guess.slip.title) }
      }

      titles.map(slip => "{slip}?").join(" ")
    }
    :odd_use(_) => "Far from its usual use"
    :changed(_) => "Differs from your first entry"
    :main_unconfirmed(_) => "Confirm the main meter"
    :home_unconfirmed(_) => "Confirm before reporting the gap"
  }
}

view GuessLine(guess: Guess) {
  entered = guess.meter.register.show(guess.entered)
  likely = guess.meter.register.show(guess.likely)

  <p class="guess">
    <b>{guess.meter.label}</b> " "
    <Differences text={entered} other={likely}/>
    " may be "
    <Differences text={likely} other={entered}/>
  </p>
}

view Differences(text: Str, other: Str) {
  <span class="digits">
    for i in 0..text.size {
      <span class.differs={other.bytes.get(i) != text[i]}>{text[i..i + 1]}</span>
    }
  </span>
}
