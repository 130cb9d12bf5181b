// The stored data, and the rules that every change to it has to pass.
import server/saved_state { Tx }
import server/store
import ./figures { Name }

pub data Team { name: Name, founder: Text }

data TeamIndexes { founder: store.Index<Text> }

TeamIndexes is store.Indexes<Text, Team> {
  fn add_keys(edit self, _id: Text, team: Team) { @founder.add(team.founder) }
}

pub type State { pub teams: store.Table<Text, Team, store.InMemory, TeamIndexes> = store.Table() }
pub State is store.Tables

pub const database = saved_state.Database<State>.new()

pub State is saved_state.Stored {
  keeps_members = true

  fn rules(before: State, after: State, edit tx: Tx) {
    State { teams } = after  // A new table won't compile until it's listed here.

    tx.guard_rule(
      "a member founds at most 20 teams",
      teams.all_new_values(
        before.teams,
        team => team.founder,
        founder => { teams.count_by(it => it.founder, founder) <= 20 },
      ),
      message: "You have founded too many teams.",
    )
  }
}
