// The four kinds of cargo. Each goes only into the next, so nothing can end up inside itself.
pub table Kind | title: Str  | plural: Str  | preposition: Str {
  box          | "Box"       | "boxes"      | "in"
  pallet       | "Pallet"    | "pallets"    | "on"
  container    | "Container" | "containers" | "in"
  ship         | "Ship"      | "ships"      | "aboard"
}

pub table Kind.goes_into(self) -> Kind? {
  :box       => :pallet
  :pallet    => :container
  :container => :ship
  :ship      => none
}

pub fn Kind.holds(self) -> Kind? { Kind.all.first_where(inner => inner.goes_into() == self) }

pub const carriers: List<Kind> = [:pallet, :container, :ship]

// Gives "1 box" or "3 boxes".
pub fn Kind.counted(self, count: Int) -> Text { count.with_noun(@name, @plural) }
