import ./helpers { story }

test "only its author's story that has enough votes, and isn't left out, is an alternative" {
  lacking = story(1, "Ana", 2, votes: 2)
  (other, is_alternative) = each(
    (story(2, "Ana", 4, votes: 3), true),
    (story(2, "Ana", 4, votes: 2), false),
    (story(2, "Ana", 4, votes: 3, pin: :left_out), false),
    (story(2, "Beto", 4, votes: 3), false),
  )
  expect lacking.has_alternative([lacking, other], 3) == is_alternative
}
