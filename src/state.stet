// The stored data, and the rules that every change to it follows.
import server/private_rows { Private }
import server/saved_state { Tx }
import server/store

pub type ChartName = Text where 1 <= it.char_count() <= 200

pub type Currency = Text
  where it.size == 3 and it.bytes.all(letter => letter is 'A'..='Z'),
    "must be three capital letters"

// What a chart is about, which everyone on it may see. `lead` is the id of the member who made it.
pub data Chart { name: ChartName, currency: Currency, lead: Text }

pub data ChartIndexes { lead: store.Index<Text> }

pub ChartIndexes is store.Indexes<Text, Private<Chart>> {
  fn add_keys(edit self, _id: Text, stored: Private<Chart>) {
    @lead.add(stored.read_for_index(@lead).lead)
  }
}

// The owner of each `Private` row is its chart's id.
pub type State {
  pub charts: store.Table<Text, Private<Chart>, store.InMemory, ChartIndexes> = store.Table(),
}

pub State is store.Tables

pub const database = saved_state.Database<State>.new()

pub State is saved_state.Stored {
  keeps_members = true

  // This runs after every change, whichever route made it. If a rule is broken, nothing is saved.
  fn rules(_before: State, after: State, edit tx: Tx) {
    // A new table won't compile until it's listed here.
    State { charts } = after

    tx.guard_rule(
      "a member leads at most 1,000 charts",
      charts.count_by(it => it.lead, tx.user_id) <= 1_000,
      message: "You lead too many charts.",
    )
  }
}
