import server/scenarios { TestClient }
import ./account { joined, signed_in }
import ./auction { Overview }
import ./main { play }
import ./people { invited }
import ./teams

with scenarios

pub fn change(title: Title, hours: Hours, needs: List<Text> = []) -> Details {
  Details { title, summary: "", hours, team_id: none, needs }
}

pub fn current(client: TestClient) -> Overview {
  client.send(Server.auction.current()) else panic("they aren't on a team")
}

test "a team sees the list but can't change it, and a newcomer sees nothing" {
  play(() => {
    engineer = signed_in("engineer")
    (ann, _) = invited("ann", engineer.send(Server.teams.add("Red")))
    base = engineer.send(Server.candidates.add(change("Base", 3)))
    _ = engineer.send(Server.candidates.add(change("Top", 4, [base, base])))
    expect current(ann).candidates.map(it => (it.number, it.total_hours, it.needs.size))
      == [(1, 3, 0), (2, 7, 1)]
    expect ann.send(Server.candidates.add(change("Mine", 1))) fails e and e.kind is :forbidden
    expect joined("mal").send(Server.auction.current()) is none
  })
}

test "a change can't need itself, or one that has gone, and stays while another needs it" {
  play(() => {
    engineer = signed_in("engineer")
    base = engineer.send(Server.candidates.add(change("Base", 3)))
    top = engineer.send(Server.candidates.add(change("Top", 4, [base])))
    circle = Edit.of(change("Base", 3), change("Base", 3, [each(copy base, copy top)]))
    expect engineer.send(Server.candidates.update(base, circle)) fails e
      and e.message == "That would make this change its own prerequisite."
    expect engineer.send(Server.candidates.remove(base, Seen.of("Base"))) fails e
      and e.message == "“Top” needs this change. Edit or remove that one first."

    engineer.send(Server.candidates.remove(top, Seen.of("Top")))
    expect engineer.send(Server.candidates.add(change("Late", 1, [top]))) fails e
      and e.message == "One of those prerequisites has been removed."
  })
}

test "the list takes twenty candidates, and no more" {
  play(() => {
    engineer = signed_in("engineer")
    for _ in 0..20 {
      _ = engineer.send(Server.candidates.add(change("One more", 1)))
    }

    expect engineer.send(Server.candidates.add(change("Too many", 1))) fails e
      and e.message.contains("up to 20 candidates")
  })
}

test "a candidate outlives its team, and can still be edited" {
  play(() => {
    engineer = signed_in("engineer")
    team_id = engineer.send(Server.teams.add("Red"))
    id = engineer.send(Server.candidates.add(Details { ..change("Base", 3), team_id }))
    engineer.send(Server.teams.remove(Seen.of(current(engineer).teams[0])))
    _ = engineer.send(Server.candidates.update(id, Edit.of(change("Base", 3), change("Base", 5))))
    expect current(engineer).candidates[0].hours == 5
  })
}
