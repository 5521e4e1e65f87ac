// The stored data of one election night, and the rules that every change to it has to pass.
import server/saved_state { Tx }
import server/store

pub const editor_role = 1

pub const max_precincts = 1_000

// The editor chooses each id, such as "ward-3", so that it's easy to read out over the phone.
pub type Id = Text where is_id(it), "must be 1 to 40 lower-case letters, digits or hyphens"

fn is_id(text: Str) -> Bool {
  1 <= text.size <= 40 and text.bytes.all(byte => byte is 'a'..='z' | '0'..='9' | '-')
}

pub type Name = Text where not it.is_blank() and it.size <= 200, "must be 1 to 200 bytes of text"
pub type Ballots = Int where 1 <= it <= 10_000_000

pub data Precinct { name: Name, max_ballots: Ballots }

pub type State { pub precincts: store.Table<Text, Precinct> = store.Table() }
pub State is store.Tables

pub const database = saved_state.Database<State>.new()

pub State is saved_state.Stored {
  keeps_members = true

  fn rules(before: State, after: State, edit tx: Tx) {
    State { precincts } = after  // A new table won't compile until it's listed here.

    is_editor = tx.role >= editor_role
    only_editor = precincts.all_changes(before.precincts, (_, _, _) => is_editor)
    tx.guard_rule("only the editor changes precincts", only_editor)

    tx.guard_rule(
      "there are at most 1,000 precincts",
      precincts.size() <= max_precincts,
      message: "There can be at most 1,000 precincts.",
    )
  }
}
