// The loading records, which have a row for each box and each carrier, under its code.
import server/store
import ../share/kinds { Kind }

pub data Cargo { kind: Kind }

pub data CargoIndexes { kind: store.Index<Text> }

pub CargoIndexes is store.Indexes<Text, Cargo> {
  fn add_keys(edit self, _code: Text, cargo: Cargo) { @kind.add(cargo.kind.name) }
}

pub type Records = store.Table<Text, Cargo, store.InMemory, CargoIndexes>
