fn with_one_flushed() -> (Ledger, ShrimpId) {
  var ledger = Ledger(3)
  ledger.settle(1)
  shrimp = ledger.flush(1) else panic("a shrimp has just settled there")
  (ledger, shrimp)
}

test "when two hunters snap at one shrimp, only the first gets it" {
  var (ledger, shrimp) = with_one_flushed()
  expect ledger.eat(shrimp, :fish(0))
  expect not ledger.eat(shrimp, :octopus(0))
  expect not ledger.shelter(shrimp, 2)
  expect (ledger.meals_of(:fish(0)), ledger.meals_of(:octopus(0))) == (1, 0)
}

test "a shrimp has to reach another crevice, and is then safe" {
  var (ledger, shrimp) = with_one_flushed()
  expect not ledger.shelter(shrimp, 1)
  expect ledger.shelter(shrimp, 2)
  expect not ledger.eat(shrimp, :octopus(0))
  expect ledger.hidden == [0, 0, 1]
}

test "nothing can be flushed from an empty crevice" {
  var (ledger, _) = with_one_flushed()
  expect ledger.flush(1) is none
  expect ledger.flushed == 1
}
