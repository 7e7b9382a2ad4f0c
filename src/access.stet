// Who is asking, and which rows are theirs. Handlers reach what's private only through here.
import error
import ./state { State }

// The network that the caller runs.
pub check Player { pub readonly name: Text }

pub fn player(state: State, user_id: Str) -> Player {
  claim if succeeds { state.is_run_by(result.name, user_id) }

  (name, _) = state.networks.find(it => it.owner, user_id)
    else fail error.conflict("found a network first, with POST /networks", code: "no_network")
  Player { name }
}
