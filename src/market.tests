import ./samples

test "a full market takes no more homes" {
  var market = Market.new()
  market.list("ann", samples.home("a", 1, 1), capacity: 1)
  expect market.list("ann", samples.home("b", 1, 1), capacity: 1) fails :full
}
