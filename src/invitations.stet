// Who may found a network. Only this module sees the host's codes, and it keeps just their hashes.
import error
import settings
import sha256
import ./state { CodeHash, State }

// `listed` is none if anyone may found a network.
pub type Invitations { listed: Set<CodeHash>? }

pub fn Invitations.from_settings() -> Invitations {
  // `settings.has` takes an empty value as unset, which would leave the exchange open by mistake.
  if not Env.names().has("INVITATIONS") { return Invitations { listed: none } }
  if settings.secret("INVITATIONS") is some(list) and parse(list.expose()) is some(listed) {
    return Invitations { listed }
  }

  fail settings.invalid(
    "INVITATIONS",
    "it has to be codes separated by commas, each 12 to 64 ASCII letters, digits or hyphens",
  )
}

const code_characters = ascii_set_where(c => c is 'a'..='z' | 'A'..='Z' | '0'..='9' | '-')

// Returns none if the list is malformed.
fn parse(list: Str) -> Set<CodeHash>? {
  var listed = Set<CodeHash>()
  for code in list.split(',') {
    if not (12 <= code.size <= 64 and code.bytes.all(c => code_characters.has(c))) { return none }
    listed.add(sha256.sha256(code))
  }

  listed
}

// Uses up the code of the network that has just been founded, or refuses it.
pub fn Invitations.use_up(self, edit state: State, code: Str?) {
  claim if @listed is some(listed) {
    if code is some(given)
        and listed.has(sha256.sha256(given))
        and (old state).used_codes.row(sha256.sha256(given)) is none {
      succeeds and state.used_codes.row(sha256.sha256(given)) == some(state.networks_founded)
    } else {
      fails
    }
  } else {
    succeeds and identical(state, old state)
  }

  if @listed is not some(listed) { return }
  if code.map(given => sha256.sha256(given)) is some(hash)
      and listed.has(hash)
      and not state.used_codes.has(hash) {
    state.used_codes.insert(hash, state.networks_founded)
    return
  }

  fail error.forbidden(
    "founding a network takes an unused invitation, so ask the host for one",
    code: "not_invited",
  )
}
