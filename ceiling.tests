import ./demand { Starts }

fn demand(span: Int, value: Int, first: Int, last: Int) -> Demand {
  Demand { line: 0, span, value, quantity: 1, starts: [Starts { first, last }] }
}

test "the ceiling follows the defects, and ignores the quantities" {
  ceiling = Ceiling.new([demand(3, 10, 0, 7), demand(5, 40, 2, 2)], 10)
  expect [0, 2, 3, 4, 5, 7, 8, 10].map(position => ceiling.at(position))
    == [50, 50, 20, 20, 10, 10, 0, 0]
}

test "a part that's far shorter than the wood is still counted" {
  expect Ceiling.new([demand(2, 1, 0, 99_998)], 100_000).at(0) == 50_000
}
