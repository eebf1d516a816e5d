expect estimate_offset([92s, 89s, 90s]) == 90s
expect estimate_offset([-3h, 91s, 89s, 90s, 5000h]) == 90s
expect estimate_offset([-1h, -1h, -1h, -1h + 1s]) == -1h

test "a camera gets no offset from too few runners, or from ones that disagree" {
  expect estimate_offset([]) is none
  expect estimate_offset([90s, 90s]) is none
  expect estimate_offset([90s, 90s, 101s]) is none
  expect estimate_offset([0s, 0s, 0s, 1h, 1h, 1h]) is none
}
