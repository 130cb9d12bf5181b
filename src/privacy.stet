// Proves that neither a reply nor a refusal depends on a wagon type of a team that the caller is
// outside. Nothing calls this code. Add a case here for each new endpoint that uses wagon types.
import error
import server/api_keys
import server/http { SignedIn }
import server/members { Members }
import server/private_rows { Private }
import server/saved_state { Tx }
import ./lookup { Choice, Inputs }
import ./paging { Page, Wanted }
import ./room { Room }
import ./state { State, WagonType }
import ./wagon_types { Replacement, WagonTypeBody, WagonTypeResponse }

// Adds, changes or deletes one of `team`'s wagon types.
pub data HiddenEdit { team: Text, id: Text, row: Private<WagonType>? }

fn HiddenEdit.applied_to(self, state: State) -> State {
  var edited = copy state
  match @row {
    some(row) => edited.wagon_types.put((@team, @id), row)
    none => edited.wagon_types.remove((@team, @id))
  }

  edited
}

type Outcome =
  | listed(Page<WagonTypeResponse>)
  | shown(WagonTypeResponse)
  | planned(Inputs)  // The payload, the run plan and their sheets are all made from this.
  | deleted
  | refused(error.Error)

pub type Read = list(Wanted) | show(id: Text) | plan(Choice)

fn Read.outcome(
  self,
  state: State,
  accounts: Members,
  caller: SignedIn<Text>,
  team: Str,
) -> Outcome {
  {
    match self {
      :list(wanted) => Outcome.listed(wagon_types.page(state, accounts, caller, team, wanted))
      :show(id) => :shown(wagon_types.find(state, accounts, caller, team, id))
      :plan(choice) => :planned(choice.look_up(state, accounts, caller, team))
    }
  } catch refusal {
    :refused(refusal)
  }
}

// This doesn't call src/access.stet, or a slip there would change the rule along with the code.
fn belongs_to(state: State, accounts: Members, caller: SignedIn<Text>, team: Str) -> Bool {
  state.seats.has((team, caller.id)) or api_keys.team_of(accounts, caller) == team
}

// `team` is the one in the request's path, which may be the hidden team.
pub fn reads_reveal_nothing(
  state: State,
  accounts: Members,
  caller: SignedIn<Text>,
  team: Str,
  request: Read,
  hidden: HiddenEdit,
) -> ProofOnly<Bool> fails nothing {
  claim result

  if belongs_to(state, accounts, caller, hidden.team) { return proof_only(true) }

  // A proof can't tell that two walks find the same rows, so for a list, this only covers refusals.
  // `wagon_types.page` has a claim about its items, and src/scenes/privacy.tests compares whole
  // pages.
  if request is :list(_) and belongs_to(state, accounts, caller, team) { return proof_only(true) }

  before = request.outcome(state, accounts, caller, team)
  after = request.outcome(hidden.applied_to(state), accounts, caller, team)
  proof_only(identical(before, after))
}

pub type Write = create(WagonTypeBody, Room) | replace(Replacement, Room) | delete

fn Write.outcome(self, edit state: State, tx: Tx, team: Str, id: Str) -> Outcome {
  {
    match self {
      :create(body, left) => Outcome.shown(wagon_types.add(edit state, tx, left, team, id, body))
      :replace(body, left) => :shown(wagon_types.overwrite(edit state, tx, left, team, id, body))
      :delete => {
        wagon_types.remove(edit state, tx, team, id)
        :deleted
      }
    }
  } catch refusal {
    :refused(refusal)
  }
}

pub fn writes_reveal_nothing(
  edit state: State,
  tx: Tx,
  team: Str,
  id: Str,
  request: Write,
  hidden: HiddenEdit,
) -> ProofOnly<Bool> fails nothing {
  claim result

  if state.seats.has((hidden.team, tx.user_id)) { return proof_only(true) }

  var edited = hidden.applied_to(state)
  before = request.outcome(edit state, tx, team, id)

  // allow(lost-edit): only the outcome is compared.
  after = request.outcome(edit edited, tx, team, id)
  proof_only(identical(before, after))
}
