import ./fraction
import ./jones { Polynomial, polynomial }
import ./knots { Knot }
import ./survey

// The Jones polynomials in the standard tables, which don't agree on which mirror image to list.
fn listed(symbol: Str) -> Polynomial {
  match symbol {
    "3₁" => polynomial(-4, [-1, 1, 0, 1])
    "4₁" => polynomial(-2, [1, -1, 1, -1, 1])
    "5₁" => polynomial(-7, [-1, 1, -1, 1, 0, 1])
    "5₂" => polynomial(-6, [-1, 1, -1, 2, -1, 1])
    "6₁" => polynomial(-4, [1, -1, 1, -2, 2, -1, 1])
    "6₂" => polynomial(-5, [1, -2, 2, -2, 2, -1, 1])
    "6₃" => polynomial(-3, [-1, 2, -2, 3, -2, 2, -1])
    "7₁" => polynomial(-10, [-1, 1, -1, 1, -1, 1, 0, 1])
    "7₂" => polynomial(-8, [-1, 1, -1, 2, -2, 2, -1, 1])
    "7₃" => polynomial(2, [1, -1, 2, -2, 3, -2, 1, -1])
    "7₄" => polynomial(1, [1, -2, 3, -2, 3, -2, 1, -1])
    "7₅" => polynomial(-9, [-1, 2, -3, 3, -3, 3, -1, 1])
    "7₆" => polynomial(-6, [-1, 2, -3, 4, -3, 3, -2, 1])
    "7₇" => polynomial(-3, [-1, 3, -3, 4, -4, 3, -2, 1])
    else => panic("that knot isn't listed")
  }
}

test "each portrait in the cabinet shows the knot that it's labeled with" {
  for knot in Knot.all {
    crossings = survey.crossings_in(portrait(knot.braid()))
    expect survey.determinant_of(crossings) == fraction.of(knot.braid()).top

    drawn = jones.of_picture(crossings)
    expect drawn == listed(knot.symbol) or drawn.mirrored() == listed(knot.symbol)
    expect drawn == jones.of_fraction(knot.braid())
  }
}
