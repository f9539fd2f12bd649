// A font's group names, each stored once. Cells refer to them by number, since a font may have
// 250,000 cells.
import server/store

// A left group and a right group that have the same name have the same id.
pub type GroupId = Int

pub type GroupNames { names: Set<Text> = Set() }
pub GroupNames is store.Row

pub fn GroupNames.new() -> GroupNames { GroupNames {} }

pub fn GroupNames.id_of(self, name: Str) -> GroupId? { @names.position(name) }

pub fn GroupNames.name_of(self, id: GroupId) -> Str {
  claim @id_of(result) == id

  @names.key_at(id)
}

// `==` would ignore the names' order, which is what gives them their ids.
pub fn GroupNames.has_same_ids(self, other: GroupNames) -> Bool {
  @names.keys() == other.names.keys()
}

pub spec fn GroupNames.extends(self, before: GroupNames) -> Bool {
  every name: Text {
    if before.id_of(name) is some(id) { @id_of(name) == id }
  }
}

// Returns the name's id, which is new unless the name already had one.
pub fn GroupNames.add(edit self, name: Str) -> GroupId {
  claim @id_of(name) == result and @extends(old self)

  @names.add(name)
  @id_of(name) else panic("the name was just added")
}
