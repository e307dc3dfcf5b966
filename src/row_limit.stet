// How many source rows each color is allowed to hold.
import ./picture { Color }
import ./plan { Plan }

pub data RowLimit { rows: [Size; 3] }

RowLimit is Shown {
  fn text(self) -> Text { "{@rows[0]},{@rows[1]},{@rows[2]}" }
}

pub RowLimit is FromText {
  misfit = "must be a number of rows, or three of them as in 40,32,48"

  fn read(text: Str) -> RowLimit? {
    var counts = List<Size>()
    for word in text.split(',') { counts.push(try Size.of(try word.to_int())) }

    match counts {
      [all] => RowLimit { rows: [all; 3] }
      [red, green, blue] => RowLimit { rows: [red, green, blue] }
      else => none
    }
  }
}

pub data Excess { color: Color, needed: Int, allowed: Size }
pub data TooManyRows { excesses: List<Excess> }

TooManyRows is Shown {
  fn text(self) -> Text {
    needs = @excesses.map(each => "{each.needed} of {each.color.name} (limit {each.allowed})")
    "the grid needs more rows than allowed: {needs.join(", ")}"
  }
}

pub fn RowLimit.allowed(self, color: Color) -> Size { @rows[Int(color)] }

pub fn RowLimit.check(self, plan: Plan) {
  claim fails == any color: Color { plan.peak_rows(color) > @rows[Int(color)] }

  var excesses = List<Excess>()
  for color in Color.all {
    (needed, allowed) = (plan.peak_rows(color), @allowed(color))
    if needed > allowed { excesses.push(Excess { color, needed, allowed }) }
  }

  if not excesses.is_empty() { fail TooManyRows { excesses } }
}
