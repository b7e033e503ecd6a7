// A reading that hasn't been entered yet.
import ./dials { Hand, Hands }
import ./meter { Digit, Reading, Register, reading_of }

// The hands are none until one has been moved, so that a stray tap can't enter a row of zeros.
pub type Draft = typed(List<Digit>) | dialed(Hands?)

pub fn Draft.digits(self) -> List<Digit> {
  match self {
    :typed(digits) => digits
    :dialed(some(hands)) => Register.dials.digits(dials.read(hands))
    :dialed(none) => []
  }
}

pub fn Draft.hands(self) -> Hands {
  if self is :dialed(some(hands)) { hands } else { [0; 4] }
}

// Leading zeros have to be typed too, which catches a dropped digit.
pub fn Draft.reading(self, register: Register) -> Reading? {
  if @digits().size == register.digit_count { reading_of(@digits()) } else { none }
}

pub fn Draft.with_digit(self, register: Register, digit: Digit) -> Draft {
  :typed(digits) = self else return :typed([digit])
  if digits.size < register.digit_count { :typed(digits + [digit]) } else { self }
}

pub fn Draft.erased(self) -> Draft {
  :typed(digits) = self else return :dialed(none)
  :typed(digits[..max(digits.size - 1, 0)])
}

pub fn Draft.with_hand(self, place: Int, hand: Hand) -> Draft {
  var hands = @hands()
  hands[place] = hand
  :dialed(hands)
}

// Changes between the keypad and the dials. A whole reading is carried across.
pub fn Draft.switched(self) -> Draft {
  match self {
    :typed(_) => :dialed(@reading(:dials).map(dials.hands_at))
    :dialed(_) => :typed(@digits())
  }
}
