test "a change has one decimal place, with halves away from zero, and no sign on a zero" {
  (now, before, expected) = each(
    (330, 300, "10.0"),
    (3030, 3300, "-8.2"),
    (401, 400, "0.3"),
    (399, 400, "-0.3"),
    (2999, 3000, "0.0"),
    (0, 3000, "-100.0"),
  )

  expect "{change(now, before)}" == expected
}

test "a change is rounded only once" {
  expect change(100_249, 100_000) == 0.2 and change(99_751, 100_000) == -0.2
}

test "the largest figures have a change" {
  most = 1_000 * 36 * 10_000_000
  expect "{change(most, 3)}" == "11999999999900.0" and change(3, most) == -100
}
