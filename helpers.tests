// Makes the demands that the tests of the search, the ceiling and the simple plan use.

import ./demand { Demand, Starts }

// Returns a demand that can begin anywhere from `first` to `last`.
pub fn between(line: Size, span: Int, value: Int, quantity: Int, first: Int, last: Int) -> Demand {
  Demand { line, span, value, quantity, starts: [Starts { first, last }] }
}

// Returns a demand that can lie anywhere in the wood up to `end`.
pub fn anywhere(line: Size, span: Int, value: Int, quantity: Int, end: Int) -> Demand {
  between(line, span, value, quantity, 0, end - span)
}
