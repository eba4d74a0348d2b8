import server/scenarios
import ./main { play }
import ./helpers/accounts { signed_in }
import ./helpers/auctions { current }

test "the samples bring no teams if there are some, and go to those that have their names"
    with scenarios {
  play(() => {
    engineer = signed_in("engineer")
    for name in ["search", "Ops"] { _ = engineer.send(Server.teams.add(name)) }
    engineer.send(Server.samples.load())
    seen = current(engineer)
    expect seen.teams.map(team => Text(team.name)) == ["search", "Ops"]
    expect seen.candidates.size == 12
    for change in seen.candidates {
      expect change.team?.name == (if change.number is 5..=7 { some("search") } else { none })
    }
  })
}
