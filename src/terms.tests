import ./tally { Basis }

// Candidate 0 takes 1 hour, the next 10, the next 100 and so on, so a total shows what it counted.
fn needing(needs: [List<Position>]) -> Candidates {
  List.filled_by(needs.size, at => Candidate {
    id: "{at}",
    title: "Change",
    hours: Int(10).pow(at),
    needs: needs[at],
  })
}

test "a prerequisite that's reached by two paths counts once" {
  diamond = needing([[1, 2], [3], [3], []])
  expect all_prerequisites(diamond, 0) == [1, 2, 3]
  expect [0, 1, 3].map(at => hours_with_prerequisites(diamond, at)) == [1111, 1010, 1000]
  expect is_well_formed(diamond)
}

expect is_well_formed([])
expect not is_well_formed(needing([[0]]))
expect not is_well_formed(needing([[1], [2], [0]]))
expect not is_well_formed(needing([[], [2]]))

test "removing a candidate leaves the others with the same prerequisites" {
  rest = without(needing([[], [], [], [0, 2]]), 1)
  expect rest.map(it => it.id) == ["0", "2", "3"]
  expect rest[2].needs.map(need => rest[need].id) == ["0", "2"]
}

// ## Against a plain model

// Any of five candidates may need any other, or itself.
type Place = Int where 0 <= it < 5
data Link { from: Place, to: Place }
type Links = List<Link> where it.size <= 7

fn linked(links: Links) -> Candidates {
  List.filled_by(5, at => Candidate {
    id: "{at}",
    title: "Change",
    hours: Int(2).pow(at),
    needs: links.filter(link => link.from == at).map(link => Position(link.to)),
  })
}

fn leads_to(links: Links, from: Int, to: Int, steps: Int = 5) -> Bool {
  steps > 0 and links.any(link => {
    link.from == from and (link.to == to or leads_to(links, link.to, to, steps: steps - 1))
  })
}

test "prerequisites are whatever a chain leads to, and a circle is refused" (links: Links) {
  places: List<Int> = [0, 1, 2, 3, 4]
  for at in places {
    expect all_prerequisites(linked(links), at) == places.filter(to => leads_to(links, at, to))
  }

  expect is_well_formed(linked(links)) == not places.any(at => leads_to(links, at, at))
}

// The page warns bidders by this figure, and gives it as the reason in a loser's sentence.
test "a change's hours with its prerequisites are the fewest in which the count lets it win" (
  links: Links,
  at: Place,
) {
  candidates =
    linked(links.filter(link => link.from != link.to and not leads_to(links, link.to, link.from)))
  fewest = hours_with_prerequisites(candidates, at)
  for hours in max(fewest - 1, 1)..=fewest {
    given = Terms { hours, candidates }
    fate = Basis.original(given).decide(given, []).fates[at]
    expect (fate is :ruled_out) == (hours < fewest)
  }
}
