// Who wins from one cord, however the locks stand.
//
// Locks make a dozen positions out of each cord. Settling them all at once, with a bit for each, is
// what lets a search reach the first turn of the largest board.

// The largest board that's dealt. A set of locks has no bits for more.
pub const most_searched_crossings = 11

pub type Place = Int where 0 <= it < most_searched_crossings

// A set of locks, with a bit for each crossing, and one more that stands for no lock at all.
pub type Locks = u16 where it <= 0xfff

const no_lock: Locks = 0x800
const all_locks: Locks = 0xfff

fn only(at: Place) -> Locks {
  claim every lock: Place? { has(result, lock) == (lock == at) }

  u16(1) << at
}

pub fn has(locks: Locks, lock: Place?) -> Bool {
  at = lock else return locks & no_lock != 0
  locks & (u16(1) << at) != 0
}

fn common(a: Locks, b: Locks) -> Locks {
  claim every lock: Place? { has(result, lock) == (has(a, lock) and has(b, lock)) }

  a & b
}

pub fn toggled(locks: Locks, at: Place) -> Locks {
  claim every lock: Place? { has(result, lock) == (has(locks, lock) != (lock == at)) }

  locks ^ only(at)
}

// All that a position has besides its cord and its mover, as in a Game.
pub data LockState { mover_has_lock: Bool, waiter_has_lock: Bool, locked: Place? }

// How the locks stand after a turn that uses this one.
pub spec fn LockState.after(self, lock: Place?) -> LockState {
  LockState {
    mover_has_lock: @waiter_has_lock,
    waiter_has_lock: @mover_has_lock and lock is none,
    locked: lock,
  }
}

// Each field is named for who still has a lock to use, and holds the standing locks under which the
// mover loses.
pub type Outlook { both: Locks, mover: Locks, waiter: Locks, neither: Locks }

pub fn Outlook.wins(self, state: LockState) -> Bool {
  losses = match (state.mover_has_lock, state.waiter_has_lock) {
    (true, true) => @both
    (true, false) => @mover
    (false, true) => @waiter
    (false, false) => @neither
  }

  not has(losses, state.locked)
}

// The outlook in which the locks make no difference.
pub fn Outlook.certain(is_won: Bool) -> Outlook {
  claim every state: LockState { result.wins(state) == is_won }

  losses: Locks = if is_won { 0 } else { all_locks }
  Outlook { both: losses, mover: losses, waiter: losses, neither: losses }
}

// Gives the mover one more choice: to decide `at`, and leave the other player the outlook `next`.
// Along with it, they may lock any crossing in `lockable`.
pub fn Outlook.add_choice(edit self, at: Place, next: Outlook, lockable: Locks) {
  proved require not has(lockable, none)
  claim every state: LockState {
    @wins(state) == ((old self).wins(state) or choice_wins(state, at, next, lockable))
  }

  @both = common(@both, stopping(at, next.both, common(next.mover, lockable)))
  @mover = common(@mover, stopping(at, next.waiter, common(next.neither, lockable)))
  @waiter = common(@waiter, stopping(at, next.mover, 0))
  @neither = common(@neither, stopping(at, next.neither, 0))
}

pub spec fn choice_wins(state: LockState, at: Place, next: Outlook, lockable: Locks) -> Bool {
  if state.locked == at { return false }
  if not next.wins(state.after(none)) { return true }
  state.mover_has_lock and any lock in 0..most_searched_crossings {
    has(lockable, lock) and state.locked != lock and not next.wins(state.after(lock))
  }
}

// The standing locks under which deciding `at` doesn't win. `if_kept` is the other player's losses
// if the mover uses no lock, and `winning` is the locks that would win along with it.
fn stopping(at: Place, if_kept: Locks, winning: Locks) -> Locks {
  proved require not has(winning, none)
  claim every locked: Place? {
    has(result, locked)
      == (locked == at
        or not (has(if_kept, none)
          or any lock in 0..most_searched_crossings { has(winning, lock) and locked != lock }))
  }

  if has(if_kept, none) { return only(at) }
  if winning == 0 { return all_locks }

  // One standing lock can't bar two.
  is_single = winning & (winning - 1) == 0
  if is_single { only(at) | winning } else { only(at) }
}

// A search keeps up to 177,147 outlooks, and as records they'd take twice as long. While the waiter
// has a lock to use none can be standing, so two of the fields need just one bit each.
pub fn Outlook.packed(self) -> u32 {
  claim result != 0
  claim every state: LockState {
    if state.locked is none or not state.waiter_has_lock {
      unpacked(result).wins(state) == @wins(state)
    }
  }

  flags = 4 | u32(@both >> 11) << 1 | u32(@waiter >> 11)
  flags << 24 | u32(@mover) << 12 | u32(@neither)
}

pub fn unpacked(word: u32) -> Outlook {
  Outlook {
    both: u16((word >> 25) & 1) << 11,
    waiter: u16((word >> 24) & 1) << 11,
    mover: u16((word >> 12) & 0xfff),
    neither: u16(word & 0xfff),
  }
}
