import ./helpers { at, sheet_of, x }

test "added blanks are cover just if the table has an x of its own, which never is" {
  added: List<Place> = [at(0, 1), at(1, 1)]
  expect cover_among(sheet_of([[x, 1], [1, 1]]), added) == Set.of(added)
  expect cover_among(sheet_of([[1, 1], [1, x]]), added) == Set.of(added[..1])
  expect cover_among(sheet_of([[1, 1], [1, 1]]), added).is_empty()
}
