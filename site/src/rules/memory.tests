test "an octopus follows the better record, and its own memory alone decides" {
  var lucky = Memory(), unlucky = Memory()
  lucky.note_signal(7, 2)
  unlucky.note_signal(7, 0)
  expect lucky.choose_leader([3, 7], none) == 7
  expect unlucky.choose_leader([7, 3], 7) == 3
}

test "the best fish isn't followed unless it signals" {
  var memory = Memory()
  memory.note_signal(7, 2)
  memory.note_signal(3, 0)
  expect memory.choose_leader([3], 7) == 3
  expect memory.choose_leader([], 7) is none
}

test "in a tie, an octopus stays with its leader" {
  expect Memory().choose_leader([1, 2, 3], 2) == 2
  expect Memory().choose_leader([1, 2, 3], 9) == 1
}

test "two recent finds outweigh many old ones" {
  var memory = Memory()
  for _ in 0..50 { memory.note_signal(1, 1) }
  for _ in 0..2 {
    memory.note_signal(1, 0)
    memory.note_signal(2, 1)
  }

  expect (memory.of(1).record, memory.of(2).record) == (44, 78)
}

test "a fish that breaks even is safe, and one more meal gets it punched" {
  var memory = Memory()
  memory.note_signal(4, 2)
  memory.note_find(4, 2)
  memory.note_find(4, 1)
  for _ in 0..3 { memory.note_meal(4) }
  expect memory.drive_off(4) is none

  memory.note_meal(4)
  expect memory.drive_off(4) is not none
  expect memory.of(4) == Acquaintance { record: 67, helped: 3, taken: 4, punches: 1 }
}

test "a fish whose signals are all wrong isn't punched for that" {
  var memory = Memory()
  for _ in 0..20 { memory.note_signal(4, 0) }
  expect memory.of(4).record == 0
  expect memory.drive_off(4) is none
}
