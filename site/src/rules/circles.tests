import ./helpers { baker, cheese, florist, slate_of }

expect find_circles(slate_of([])).is_empty()

expect find_circles(slate_of([(baker, florist, 1), (florist, cheese, 1), (baker, cheese, 1)]))
  .is_empty()

test "circles that share a debt are each found once, and the one that wipes more comes first" {
  slate = slate_of([
    (baker, florist, 9),
    (florist, cheese, 9),
    (cheese, baker, 5),
    (cheese, :runner, 4),
    (:runner, baker, 6),
  ])
  circles = find_circles(slate)
  expect circles.size == 2
  expect circles[0] == [baker, florist, cheese, :runner]
  expect circles[1] == [baker, florist, cheese]
}
