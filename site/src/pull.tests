import ./fraction
import ./knots { Knot }
import ./survey

test "each portrait in the cabinet shows the knot that it's labeled with" {
  for knot in Knot.all {
    crossings = survey.crossings_in(portrait(knot.braid()))
    expect survey.determinant_of(crossings) == fraction.of(knot.braid()).top
  }
}
