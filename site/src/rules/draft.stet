// A reading that hasn't been entered yet.
import ./dials { Hand }
import ./meter { Digit, Reading, Register, reading_of, spelled_by }

// A hand is none until it has been set, so that one which was forgotten isn't taken for a zero.
pub type Draft = typed(List<Digit>) | dialed([Hand?; 4])

pub fn Draft.blank_dials() -> Draft { :dialed([none; 4]) }

pub fn Draft.digits(self) -> List<Digit> {
  match self {
    :typed(digits) => digits
    :dialed([some(a), some(b), some(c), some(d)]) => Register.dials.digits(dials.read([a, b, c, d]))
    :dialed(_) => []
  }
}

pub fn Draft.hands(self) -> [Hand?; 4] {
  if self is :dialed(hands) { hands } else { [none; 4] }
}

// Leading zeros have to be typed too, which catches a dropped digit.
pub fn Draft.reading(self, register: Register) -> Reading? {
  claim if self is :typed(digits) {
    if result is some(whole) {
      digits.size == register.digit_count and whole == spelled_by(digits)
    } else {
      digits.size != register.digit_count
    }
  }

  claim if self is :dialed(hands) and register == :dials {
    if hands is [some(a), some(b), some(c), some(d)] {
      result == dials.read([a, b, c, d])
    } else {
      result is none
    }
  }

  // She can't enter a number that the register couldn't show.
  claim if result is some(whole) { whole < register.capacity }

  if @digits().size == register.digit_count { reading_of(@digits()) } else { none }
}

pub fn Draft.with_digit(self, register: Register, digit: Digit) -> Draft {
  :typed(digits) = self else return :typed([digit])
  if digits.size < register.digit_count { :typed(digits + [digit]) } else { self }
}

pub fn Draft.erased(self) -> Draft {
  :typed(digits) = self else return Draft.blank_dials()
  :typed(digits[..max(digits.size - 1, 0)])
}

pub fn Draft.with_hand(self, place: Int, hand: Hand) -> Draft {
  var hands = @hands()
  hands[place] = hand
  :dialed(hands)
}

// Changes between the keypad and the dials. A whole reading is carried across.
pub fn Draft.switched(self) -> Draft {
  if self is :dialed(_) { return :typed(@digits()) }
  [a, b, c, d] = dials.hands_at(@reading(:dials) else return Draft.blank_dials())
  :dialed([a, b, c, d])
}
