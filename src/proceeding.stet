// The board's work on one case, and the rules of order for it. Other modules can't write its
// fields, and each method makes its own checks.
must not panic

import server/store
import ./refusal { Refusal }
import ./words { Name }

pub type Proceeding { pub readonly recused: Set<Name> = Set() }

pub Proceeding is store.Row

pub fn Proceeding.new() -> Proceeding { Proceeding {} }

pub fn Proceeding.recuse(edit self, member: Name) {
  claim succeeds == not (old @recused).has(member)
  claim @recused.has(member)

  if @recused.has(member) { fail Refusal.recused }
  @recused.add(member)
}
