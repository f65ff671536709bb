// Writes a piece's formula out for a person to read.

import ./axis { Axis, Blocks }
import ./piece { Piece }

type Formula { constant: Int, terms: Text = "", conditions: List<Text> = [] }

// `width` and `height` are the view's. A piece that covers all of the view needs no conditions.
pub fn describe(piece: Piece, width: Int, height: Int) -> Text {
  var formula = Formula { constant: piece.layout.start }
  formula.add_axis(piece.x, "x", width)
  formula.add_axis(piece.y, "y", height)

  sum = "{formula.constant}{formula.terms}"
  if formula.conditions.is_empty() { sum } else { "{sum} for {formula.conditions.join(", ")}" }
}

fn Formula.add_axis(edit self, axis: Axis, variable: Str, extent: Int) {
  if axis.first > 0 or axis.end < extent {
    @conditions.push("{variable} in {axis.first}..{axis.end}")
  }

  @constant += axis.base
  if axis.form is :blocks(Blocks { period, phase, inner }) {
    position = plus(variable, phase - axis.first)
    @add_term("{position}/{period}", axis.stride)
    @add_axis(inner.value, "{position}%{period}", period)
  } else if axis.end - axis.first > 1 {
    @add_term(plus(variable, -axis.first), axis.stride)
  }
}

fn Formula.add_term(edit self, variable: Str, stride: Int) {
  if stride == 0 { return }
  @terms.add(" {sign(stride)} {variable}")
  if stride.abs() > 1 { @terms.add("*{stride.abs()}") }
}

fn plus(variable: Str, amount: Int) -> Text {
  if amount == 0 { variable } else { "({variable} {sign(amount)} {amount.abs()})" }
}

fn sign(number: Int) -> Str {
  if number < 0 { "-" } else { "+" }
}
