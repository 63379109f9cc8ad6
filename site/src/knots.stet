// The knots of up to seven crossings, and how to tell them by their fractions.
import json { Json }
import ./braid { Braid, from_counts }
import ./fraction { Fraction }

// The symbols are those of Rolfsen's table, and the twists are Conway's notation.
pub table Knot | symbol: Str | nickname: Str?     | twists: Str {
  trefoil      | "3₁"        | "trefoil"          | "3"
  figure_eight | "4₁"        | "figure-eight"     | "22"
  cinquefoil   | "5₁"        | "cinquefoil"       | "5"
  three_twist  | "5₂"        | "three-twist"      | "32"
  stevedore    | "6₁"        | "stevedore"        | "42"
  miller       | "6₂"        | "Miller Institute" | "312"
  six_three    | "6₃"        | none               | "2112"
  septafoil    | "7₁"        | "septafoil"        | "7"
  five_twist   | "7₂"        | "five-twist"       | "52"
  seven_three  | "7₃"        | none               | "43"
  endless      | "7₄"        | "endless"          | "313"
  seven_five   | "7₅"        | none               | "322"
  seven_six    | "7₆"        | none               | "2212"
  seven_seven  | "7₇"        | none               | "21112"
}

Knot is Json

pub fn Knot.braid(self) -> Braid { from_counts(@twists.bytes.map(digit => Int(digit - '0'))) }

pub fn Knot.title(self) -> Text { "{@nickname else @symbol} knot" }

// Returns none for a plain circle, and for a knot with more than seven crossings.
pub fn identify(tied: Braid) -> Knot? {
  Knot.all.first_where(knot => are_alike(fraction.of(knot.braid()), fraction.of(tied)))
}

// Schubert's rule for when two fractions tie the same knot. A mirror image counts as the same.
fn are_alike(a: Fraction, b: Fraction) -> Bool {
  top = a.top.abs()
  product = a.bottom * b.bottom
  top == b.top.abs()
    and [a.bottom - b.bottom, a.bottom + b.bottom, product - 1, product + 1].any(n => n % top == 0)
}
