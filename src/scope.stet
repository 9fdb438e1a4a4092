// The names that can be used at the point that's being compiled. None hides another.
part of compiler

type Meaning = value(Register) | variable(VariableId) | function(Function)
type Declaration { at: Size, meaning: Meaning }

// Only the newest names are ever removed, so each keeps its position for as long as it's in scope.
type Scope { names: Map<Text, Declaration> = Map() }

fn Scope.size(self) -> Size { @names.size }

fn Scope.define(edit self, name: Name, take meaning: Meaning) {
  if @names.has(name.text) { fail about(name, "is already declared") }
  @names[name.text] = Declaration { at: name.at, meaning }
}

// Forgets the names that have been declared since it had this size.
fn Scope.truncate(edit self, size: Size) {
  while @names.size > size { @names.swap_remove(@names.key_at(@names.size - 1)) }
}

fn Scope.get(self, name: Str) -> read Meaning? { (try @names.get(name)).meaning }

fn Scope.meaning(self, name: Name) -> Meaning {
  @get(name.text) else fail about(name, "isn't declared above this point")
}

fn Scope.id_of(self, name: Str) -> NameId {
  position = @names.position(name) else panic("a name that has been compiled is in scope")
  NameId { declared_at: @names.value_at(position).at, position }
}

// Returns none if that name has gone out of scope.
fn Scope.get_by_id(self, id: NameId) -> read Meaning? {
  if id.position >= @names.size { return none }
  declaration = @names.value_at(id.position)
  if declaration.at == id.declared_at { declaration.meaning } else { none }
}
