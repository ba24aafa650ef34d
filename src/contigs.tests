import ./samples { at }

test "two stretches share just the bases that are in both" {
  stretch = Stretch { start: at(1, 10), length: 10 }
  (start, length, shared) = each(
    (at(1, 0), 5, 0),
    (at(1, 0), 10, 0),
    (at(1, 0), 11, 1),
    (at(1, 12), 3, 3),
    (at(1, 15), 50, 5),
    (at(0, 10), 10, 0),
  )
  other = Stretch { start, length }
  expect stretch.shared_bases(other) == shared and other.shared_bases(stretch) == shared
}
