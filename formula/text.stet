// Writes a piece's formula out for a person to read.

import ./axis { Axis, Blocks }
import ./piece { Piece }
import ./scale { Scale }

type Formula { constant: Int, terms: Text = "", conditions: List<Text> = [] }

// `width` and `height` are the view's. A piece that covers all of the view needs no conditions.
pub fn describe(piece: Piece, width: Int, height: Int) -> Text {
  var formula = Formula { constant: piece.layout.start }
  formula.add_axis(piece.x, "x", width)
  formula.add_axis(piece.y, "y", height)

  sum = "{formula.constant}{formula.terms}"
  if formula.conditions.is_empty() { sum } else { "{sum} for {formula.conditions.join(", ")}" }
}

fn Formula.add_axis(edit self, axis: Axis, variable: Str, extent: Int) {
  if axis.first > 0 or axis.end < extent {
    @conditions.push("{variable} in {axis.first}..{axis.end}")
  }

  match axis.form {
    :even => {
      @constant += axis.base
      if axis.end - axis.first > 1 { @add_term(plus(variable, -axis.first), axis.stride) }
    }
    :blocks(Blocks { period, phase, inner }) => {
      @constant += axis.base
      position = plus(variable, phase - axis.first)
      @add_term("{position}/{period}", axis.stride)
      @add_axis(inner.value, "{position}%{period}", period)
    }
    :scaled(scaled) => {
      pick = picked(plus(variable, -axis.first), scaled.scale)
      @add_axis(scaled.inner, pick, scaled.scale.pick(axis.end - axis.first - 1) + 1)
    }
  }
}

fn picked(variable: Str, scale: Scale) -> Text {
  position = plus(if scale.rate == 1 { variable } else { "{variable}*{scale.rate}" }, scale.phase)
  if scale.unit == 1 { position } else { "{position}/{scale.unit}" }
}

fn Formula.add_term(edit self, variable: Str, stride: Int) {
  if stride == 0 { return }
  @terms.add(" {sign(stride)} {variable}")
  if stride.abs() > 1 { @terms.add("*{stride.abs()}") }
}

fn plus(variable: Str, amount: Int) -> Text {
  if amount == 0 { variable } else { "({variable} {sign(amount)} {amount.abs()})" }
}

fn sign(number: Int) -> Str {
  if number < 0 { "-" } else { "+" }
}
