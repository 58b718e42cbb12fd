// The stored data, and the rules that every change to it has to follow.
import server/saved_state { Tx }
import server/store
import ./garage { Garage }
import ./inputs { Standing, max_vehicles_per_apartment }

// The role of the manager's account. A resident's is 0.
pub const manager_role = 1

// The server looks after one building, so its map is a table with one row, under this key.
const garage_key = "garage"

// How many spaces an apartment has a right to.
pub type Allowance = Int where 1 <= it <= max_vehicles_per_apartment

pub data Apartment {
  allowance: Allowance,
  first_standing: Standing = :first_choice,  // How it did before this server's first draw.
  approved_need: Bool = false,
}

// An apartment has one account, which its resident makes with a code from the manager.
pub type Residence = invited(Text) | joined(Text)  // the code's hash, or the account's id

pub data ResidenceIndexes { code_hash: store.Index<Text>, account: store.Index<Text> }

pub ResidenceIndexes is store.Indexes<Text, Residence> {
  fn add_keys(edit self, _apartment: Text, residence: Residence) {
    match residence {
      :invited(hash) => @code_hash.add_unique(hash)
      :joined(account) => @account.add_unique(account)
    }
  }
}

// `apartments` and `residences` are by the apartment's name.
pub type State {
  garages: store.Table<Text, Garage> = store.Table(),
  pub apartments: store.Table<Text, Apartment> = store.Table(),
  pub residences: store.Table<Text, Residence, store.InMemory, ResidenceIndexes> = store.Table(),
}

pub State is store.Tables

pub const database = saved_state.Database<State>.new()

pub fn State.garage(self) -> Garage { @garages.get(garage_key) else Garage { spaces: [] } }
pub fn State.set_garage(edit self, take garage: Garage) { @garages.put(garage_key, garage) }

// The id of the apartment's account.
pub fn State.resident_of(self, apartment: Str) -> Text? {
  if @residences.get(apartment) is some(:joined(account)) { account } else { none }
}

pub State is saved_state.Stored {
  keeps_members = true

  fn rules(before: State, after: State, edit tx: Tx) {
    State { garages, apartments, residences } = after
    is_manager = tx.role >= manager_role

    garage_is_same = garages.all_changes(before.garages, (_, _, _) => false)
    tx.guard_rule("only the manager maps the garage", is_manager or garage_is_same)

    rights_are_same = apartments.all_changes(before.apartments, (_, _, _) => false)
    tx.guard_rule("only the manager says what an apartment is owed", is_manager or rights_are_same)

    by_invitation = residences.all_changes(before.residences, (_, earlier, later) => match later {
      some(:joined(account)) => earlier is some(:invited(_)) and account == tx.user_id
      some(:invited(_)) | none => is_manager
    })

    tx.guard_rule("a resident joins by the manager's invitation", by_invitation)
  }
}
