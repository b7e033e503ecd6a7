// The four clock hands of an old register. They're geared together, so each stands as far between
// two numbers as the hand to its right has gone round.
import ./meter { Digit, Reading }

// Hundredths of a turn past zero, so a hand at 48 is most of the way from 4 to 5.
pub type Hand = Int where 0 <= it <= 99
pub type Hands = [Hand; 4]

pub const names: List<Text> = ["Hundreds", "Tens", "Ones", "Tenths"]

pub fn hands_at(reading: Reading) -> Hands {
  [reading / 100 % 100, reading / 10 % 100, reading % 100, reading % 10 * 10]
}

// Reads from right to left, so that the hand to the right settles whether one has passed a number.
pub fn read(hands: Hands) -> Reading {
  tenths = digit_at(hands[3], 0)
  ones = digit_at(hands[2], tenths)
  tens = digit_at(hands[1], ones)
  hundreds = digit_at(hands[0], tens)
  1000 * hundreds + 100 * tens + 10 * ones + tenths
}

fn digit_at(hand: Hand, digit_to_right: Digit) -> Digit {
  (hand - digit_to_right + 5).floor_mod(100) / 10
}

// A thumb can leave every hand four tenths of a number out, and the reading is still exact.
pub proof fn near_enough_is_exact(shown: Reading, hands: Hands) {
  require shown < 10_000
  require every i in 0..4 { (hands[i] - hands_at(shown)[i] + 4).floor_mod(100) <= 8 }
  claim read(hands) == shown
}

// Neighboring gears turn opposite ways.
pub fn is_clockwise(place: Int) -> Bool { place % 2 == 1 }

// The hand's angle in degrees, clockwise from the top.
pub fn angle(place: Int, hand: Hand) -> F64 {
  F64(if is_clockwise(place) { hand } else { -hand }) * 3.6
}

// The hand that points at a spot which is `right` of the dial's center and `up` from it.
pub fn hand_toward(place: Int, right: F64, up: F64) -> Hand {
  clockwise = (right.atan2(up).to_degrees() / 3.6).round().to_int_clamped(-50, 50)
  (if is_clockwise(place) { clockwise } else { -clockwise }).floor_mod(100)
}
