// With so few scores, most lists have ties.
type Score = Int where -2 <= it <= 2
type Limit = Int where 1 <= it <= 8

test "a shortlist keeps the best entries, even if only the wanted ones are offered" (
  scores: List<Score>,
  limit: Limit,
  is_choosy: Bool,
) {
  entries = List.filled_by(scores.size, number => Entry { number, score: scores[number] })
  var shortlist = Shortlist.new(limit)
  for entry in entries {
    if is_choosy and shortlist.wanted() is some(wanted) and entry.score < wanted { continue }
    shortlist.offer(entry)
  }

  expect shortlist.ranked() == entries.sorted_by(entry => -entry.score).first_items(limit)
}

test "a full shortlist wants more than its worst score" {
  var shortlist = Shortlist.new(2)
  shortlist.offer(Entry { number: 0, score: 5 })
  expect shortlist.wanted() is none
  shortlist.offer(Entry { number: 1, score: 3 })
  expect shortlist.wanted() == 4
  shortlist.offer(Entry { number: 2, score: 9 })
  expect shortlist.wanted() == 6
}
