// The left and the right, of a line, an upright or a whole drawing.

// `step` is the change of column that goes toward that side.
pub table Side | step: Int {
  left         | -1
  right        | 1
}

pub fn Side.opposite(self) -> Side {
  if self == :left { :right } else { :left }
}
