// What deciding on some of a proposal's beds makes of them, and of the others. The proposal and its
// base have the same beds, in the same order.
import ./bed { Bed }
import ./changes { differs, is_changed }

pub type WrongName = unknown_bed | unchanged_bed | duplicate_bed

// Returns what's wrong with the first of `named` that can't be decided on.
pub fn wrong_name(base: [Bed], proposed: [Bed], named: [Text]) -> WrongName? {
  require base.size == proposed.size
  claim (result is none) == every done, name in named {
    not named[..done].has(name)
      and proposed.find_where(one => one.name == name) is some(at)
      and differs(base[at], proposed[at])
  }

  for done, name in named {
    at = proposed.find_where(one => one.name == name) else return :unknown_bed
    if not is_changed(base[at], proposed[at]) { return :unchanged_bed }
    if named[..done].has(name) { return :duplicate_bed }
  }

  none
}

// Whether a changed bed isn't named.
pub spec fn is_any_left(base: [Bed], proposed: [Bed], named: [Text]) -> Bool {
  base.size == proposed.size
    and any at, one in proposed { not named.has(one.name) and differs(base[at], one) }
}

// Whether `rest` has each changed bed that isn't named just as it was proposed, and is otherwise
// the base.
pub spec fn is_rest(rest: [Bed], base: [Bed], proposed: [Bed], named: [Text]) -> Bool {
  rest.size == proposed.size and base.size == proposed.size and every at, one in proposed {
    rest[at] == if not named.has(one.name) and differs(base[at], one) { one } else { base[at] }
  }
}

// Whether `approved` has the named beds as they were shown, and no change to any other.
pub spec fn approves_only(approved: [Bed], base: [Bed], proposed: [Bed], named: [Text]) -> Bool {
  approved.size == proposed.size and base.size == proposed.size and every at, one in proposed {
    if named.has(one.name) {
      approved[at] == one
    } else {
      approved[at] == base[at] or (approved[at] == one and not differs(base[at], one))
    }
  }
}

pub fn names_every_change(base: [Bed], proposed: [Bed], named: [Text]) -> Bool {
  require base.size == proposed.size
  claim result == not is_any_left(base, proposed, named)

  for at, one in proposed {
    if not named.has(one.name) and is_changed(base[at], one) { return false }
  }

  true
}

// Returns the base, with each named bed as it's proposed.
pub fn accepted(base: [Bed], proposed: [Bed], named: [Text]) -> List<Bed> {
  require base.size == proposed.size
  claim result.size == proposed.size
  claim every at, one in proposed {
    result[at] == if named.has(one.name) { one } else { base[at] }
  }

  var beds = List<Bed>()
  for at, one in proposed {
    beds.push(if named.has(one.name) { one } else { base[at] })
  }

  beds
}

// Returns the base, with each changed bed that isn't named as it's proposed.
pub fn left_waiting(base: [Bed], proposed: [Bed], named: [Text]) -> List<Bed> {
  require base.size == proposed.size
  claim is_rest(result, base, proposed, named)

  var beds = List<Bed>()
  for at, one in proposed {
    beds.push(if not named.has(one.name) and is_changed(base[at], one) { one } else { base[at] })
  }

  beds
}
