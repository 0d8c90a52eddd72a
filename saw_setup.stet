// How the saw is set up, and what that leaves room for.

import ./scan { Position }
import ./wood { Length, Setting }

pub data Saw {
  blade_width: Length,
  // How far the board moves from the scanner before it's too late to ask for a cut. Take the
  // machine's reaction time off the real distance to the blade.
  distance: Length,
  // The longest slice that will be pushed, which is how far the board moves between two calls.
  longest_slice: Length,
  // No part uses any of this much wood at either end of a board.
  end_trim: Setting = 0,
  // Longer waste is chopped into pieces of this length, until the order is filled. With 0, none is.
  longest_waste: Setting = 0,
}

// Returns the length of the longest part that can be ordered with a margin of 0.
export fn Saw.longest_part(self) -> Int { @longest_with(0) }

// Returns the length of the longest part with this margin that can be planned before the cut in
// front of it is due.
pub fn Saw.longest_with(self, margin: Setting) -> Int {
  @distance - @longest_slice - @blade_width - @lookahead(margin)
}

// Returns how much wood has to be seen beyond a part, to know that it can be cut however the board
// goes on.
pub fn Saw.lookahead(self, margin: Setting) -> Length { max(@blade_width, max(@end_trim, margin)) }

// Returns how soon a part may begin, once the wood before `front` is committed.
pub fn Saw.usable_start(self, front: Position) -> Position { max(front, @end_trim) }
