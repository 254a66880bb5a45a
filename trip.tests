test "a chance is from 0 to 1" {
  expect Chance.of(0, 1) is not none and Chance.of(3, 3) is not none
  expect Chance.of(-1, 3) is none and Chance.of(4, 3) is none and Chance.of(0, 0) is none
}

test "a penalty is from 0 to 2^62" {
  expect Penalty.of(each(0, 1 << 62)) is not none
  expect Penalty.of(each(-1, (1 << 62) + 1)) is none
}
