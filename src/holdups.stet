// Remembers why a process's limits weren't raised, and so which refusals and LOW marks are news.
import ./limits { Resource }
import ./policy { Obstacle }

// Why a limit that's low or about to be hit wasn't raised.
pub type Reason =
  | obstacle(Obstacle)  // The rules are against it.
  | denied              // The kernel refused it, for want of permission.
  | system_error(Int)   // The kernel refused it, with this errno.
  | just_changed        // It only became low during this round's raise.

pub type Holdups {
  // The reason for each limit that needed raising in the last round, and wasn't raised.
  last_round: Map<Resource, Reason> = Map(),
  low_spells: Map<Resource, LowSpell> = Map(),
}

// A spell begins when a limit is announced as LOW, and ends once it has gone a whole window without
// that mark.
data LowSpell { last_marked_for: Reason, unmarked_since: MonotonicTime? = none }

pub fn Holdups.new() -> Holdups { Holdups {} }

pub fn Holdups.reason(self, resource: Resource) -> Reason? { copy @last_round.get(resource) }

// Records why a limit wasn't raised in this round, or none if it was or needn't be.
pub fn Holdups.set_reason(edit self, resource: Resource, reason: Reason?) {
  if reason is some(why) {
    @last_round[resource] = why
  } else {
    _ = @last_round.swap_remove(resource)
  }
}

// Whether this reason is a refusal by the kernel that the user has yet to hear of. A limit that's
// low on and off isn't tried in every round, but its refusal is the same news while the spell
// lasts.
pub fn Holdups.is_new_refusal(self, resource: Resource, reason: Reason) -> Bool {
  reason is :denied | :system_error(_)
    and @reason(resource) != reason
    and @low_spells.get(resource)?.last_marked_for != reason
}

// Records the reason in a limit's LOW mark, or none if it has no mark in this round. Returns
// whether that begins a spell.
pub fn Holdups.track_low_spell(
  edit self,
  resource: Resource,
  marked_for: Reason?,
  now: MonotonicTime,
  window: Duration,
) -> Bool {
  var spell = @low_spells.swap_remove(resource)
  if spell?.unmarked_since is some(since) and now - since >= window { spell = none }
  if marked_for is some(reason) {
    @low_spells[resource] = LowSpell { last_marked_for: reason }
    return spell is none
  }

  if spell is some(open) {
    @low_spells[resource] = LowSpell { ..open, unmarked_since: open.unmarked_since else now }
  }

  false
}
