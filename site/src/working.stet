// The fraction test as a sum that someone can follow, with a line for each twist.
import ./braid { Braid, Twist }
import ./fraction { Fraction, signed }

// `sum` is none until this twist and all those before it are decided. A sum only has 1/0 in it if
// that's what it comes to.
pub data Line { twist: Twist, count: Int, is_decided: Bool, sum: Text?, is_over_zero: Bool }

pub fn lines(braid: Braid) -> List<Line> {
  var found = List<Line>(), previous: Fraction? = none
  for twist in braid.twists() {
    so_far = up_to(braid, twist)
    count = braid.count_of(twist)
    total = fraction.of(so_far)
    found.push(Line {
      twist,
      count,
      is_decided: not braid.crossings[twist.from..twist.to].any(crossing => crossing.is_open()),
      sum: if so_far.is_decided() { "{addition(count, previous)} = {total.text()}" } else { none },
      is_over_zero: so_far.is_decided() and total.bottom == 0,
    })

    previous = total
  }

  found
}

// The braid as if it ended with this twist.
fn up_to(braid: Braid, twist: Twist) -> Braid {
  end = braid.crossings[twist.from].lane.other()
  Braid { start: braid.start, crossings: braid.crossings[..twist.to], end }
}

// The twist's count, plus the fraction before it upside down.
fn addition(count: Int, previous: Fraction?) -> Text {
  before = previous else return signed(count)
  operator = if before.top < 0 { "−" } else { "+" }
  "{signed(count)} {operator} {before.bottom}/{before.top.abs()}"
}
