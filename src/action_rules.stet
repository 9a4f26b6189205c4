// The words that claims about actions use, and what their proofs share. The game calls none of
// this.
part of actions

spec fn after_dozing(visitor: Visitor, now: MonotonicTime) -> Visitor {
  if now - visitor.last_action >= 10m { Visitor { ..visitor, ribbon: none } } else { visitor }
}

spec fn begins_with_name(line: [u8], name: [u8]) -> Bool { (name + [' ']).is_prefix_of(line) }

spec fn speaks_for_no_other(line: Str, player: Str) -> Bool {
  begins_with_name(line, player)
    or (any ribbon: Ribbon { begins_with_name(line, villagers.minder(ribbon)) })
    or line.starts_with("*** ")
}

// How a call ended, as a value, so that a proof can compare two calls.
type Ending<T> = done(T) | refused(Refusal)

fn ending_of<T>(f: fn() -> T fails Refusal) -> Ending<T> {
  :done(f() catch refusal { return :refused(refusal) })
}
