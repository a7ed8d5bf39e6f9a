// The edges of a panel that the designer keeps fixed.
import ./bands { Ends }
import ./picture { Axis }

// How many lines are kept fixed at each edge.
pub data Border { left: Size, top: Size, right: Size, bottom: Size }

pub fn Border.equal(width: Size) -> Border {
  claim result.left == width
    and result.top == width
    and result.right == width
    and result.bottom == width

  Border { left: width, top: width, right: width, bottom: width }
}

// The two edges that this axis runs between.
pub fn Border.ends(self, axis: Axis) -> Ends {
  match axis {
    :columns => Ends { first: @left, last: @right }
    :rows => Ends { first: @top, last: @bottom }
  }
}
