// Candidate 0 takes 1 hour, the next 10, the next 100 and so on, so a total shows what it counted.
fn needing(needs: [List<Position>]) -> Candidates {
  List.filled_by(needs.size, at => Candidate {
    id: "{at}",
    title: "Change",
    hours: Int(10).pow(at),
    needs: needs[at],
  })
}

test "a prerequisite that's reached by two paths counts once" {
  diamond = needing([[1, 2], [3], [3], []])
  expect all_prerequisites(diamond, 0) == [1, 2, 3]
  expect [0, 1, 3].map(at => hours_with_prerequisites(diamond, at)) == [1111, 1010, 1000]
  expect is_well_formed(diamond)
}

expect is_well_formed([])
expect not is_well_formed(needing([[0]]))
expect not is_well_formed(needing([[1], [2], [0]]))
expect not is_well_formed(needing([[], [2]]))

test "removing a candidate leaves the others with the same prerequisites" {
  rest = without(needing([[], [], [], [0, 2]]), 1)
  expect rest.map(it => it.id) == ["0", "2", "3"]
  expect rest[2].needs.map(need => rest[need].id) == ["0", "2"]
}
