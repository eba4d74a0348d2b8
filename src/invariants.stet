// What's true of the rows at all times. The rules rest on it to show that no bid goes uncounted.
part of state

pub spec fn State.is_valid(self) -> Bool {
  (every id: Text {
    if @teams.row(id) is some(team) { team.id == id }
  })
    and (every user_id: Text {
      if @seats.row(user_id) is some(team_id) { @teams.row(team_id) is not none }
    })
    and every key: (Int, Text) {
      if @sheets.row(key) is some(sealed) {
        key.0 < @current or (key.0 == @current and @is_countable(key.1, sealed))
      }
    }
}

pub proof fn new_state_is_valid() { claim State {}.is_valid() }

fn State.has_valid_rows(self) -> Bool {
  claim if result { @is_valid() }

  @teams.all().to_list().all(((id, team)) => team.id == id)
    and @seats.all().to_list().all(((_, team_id)) => @teams.has(team_id))
    and @sheets.all().to_list().all(((key, sealed)) => {
      key.0 < @current or (key.0 == @current and @is_countable(key.1, sealed))
    })
}

// Whether a sheet of the current auction will be counted, if that hasn't happened yet.
fn State.is_countable(self, team_id: Text, sealed: Private<Sheet>) -> Bool {
  auction = @auction()
  match auction.stage {
    :draft => false
    :open(_) =>
      @teams.has(team_id) and sealed.owner == team_id and is_affordable(sealed, auction.terms)
    :called_off | :closed(_) => true
  }
}
