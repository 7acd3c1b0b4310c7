test "the reef opens by day, has a short night, and is light again the next morning" {
  nights = List.filled_by(240, second => Daylight.at(F64(second)).night)
  expect nights[..100].all(night => night == 0)
  expect 30 < nights.count(night => night == 1) < 70
  expect Daylight.at(240 * 1000 + 20).night == 0
}
