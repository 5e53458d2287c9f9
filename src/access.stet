// Who may read a household's names.
import server/http { SignedIn, Staff }
import server/private_rows
import ./state { Names, State }

pub fn own_names(state: State, citizen: SignedIn<Text>) -> Names { names_of(state, citizen.id) }

pub fn names_for_clerk(state: State, _clerk: Staff<Text>, citizen: Str) -> Names {
  names_of(state, citizen)
}

fn names_of(state: State, citizen: Str) -> Names {
  stored = state.households.get(citizen) else panic("each appointment has a household")
  household = stored.read(private_rows.read_as(citizen)) else panic("its key is its owner")
  household.names
}
