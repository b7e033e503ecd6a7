// Glowing seven-segment figures.

// The bars go clockwise from the top, and the middle one is last.
const bars: List<Text> = [
  "M3.5 1h9", "M15 3.5v9", "M15 17.5v9", "M3.5 29h9", "M1 17.5v9", "M1 3.5v9", "M3.5 15h9",
]

table lit_bars(symbol: Char) -> Str {
  '0'  => "######."
  '1'  => ".##...."
  '2'  => "##.##.#"
  '3'  => "####..#"
  '4'  => ".##..##"
  '5'  => "#.##.##"
  '6'  => "#.#####"
  '7'  => "###...."
  '8'  => "#######"
  '9'  => "####.##"
  '−'  => "......#"
  else => "......."
}

fn strokes(symbol: Char) -> Text {
  match symbol {
    '.' => "M0 29h.1"
    '≈' => "M1 12q3.5 -4 7 0t7 0M1 20q3.5 -4 7 0t7 0"
    else => {
      var path = ""
      for i, bar in bars {
        if lit_bars(symbol)[i] == '#' { path.add(bar) }
      }

      path
    }
  }
}

fn width(symbol: Char) -> Int {
  if symbol is '.' | ' ' { 6 } else { 22 }
}

// An underscore stands for a digit that's still dark.
pub view Segments(text: Str) {
  symbols = text.chars.list()

  <span class="segments">
    <span class="sr-only">{text}</span>
    <svg viewBox="-4 -2 {symbols.sum(width) + 1} 34" aria-hidden="true">
      for i, symbol in symbols key i {
        <g transform="translate({symbols[..i].sum(width)} 0) skewX(-5)">
          if symbol is '0'..='9' | '_' { <path class="unlit" d={strokes('8')}/> }
          <path class="lit" d={strokes(symbol)}/>
        </g>
      }
    </svg>
  </span>
}

expect strokes('1') == "M15 3.5v9M15 17.5v9"

expect "0123456789".chars.list().map(digit => strokes(digit).bytes.count(b => b == 'M'))
  == [6, 2, 5, 5, 4, 5, 6, 3, 7, 6]

expect Set.of("0123456789".chars.list().map(strokes)).size == 10
