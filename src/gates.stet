// The openings by which rigs come into the yard and leave it.
import ./geometry { Point, Shape }
import ./rigs { Axle }

pub type Direction = inward | outward

// `middle` is the middle of the opening, and faces into the yard.
pub data Gate { name: Text, middle: Axle, width: F64, only: Direction? = none }

pub fn Gate.posts(self) -> [Point; 2] {
  across = @middle.facing.perpendicular() * (@width / 2.0)
  [@middle.at - across, @middle.at + across]
}

pub fn Gate.opening(self) -> Shape { Shape.segment(@posts()[0], @posts()[1]) }
