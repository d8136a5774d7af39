// When the winds turn. Every second here is by her clock, which starts at 21:00 as she lifts off.
import json { Json }

pub table Winds | title: Str {
  steady        | "Steady winds"
  turning       | "Turning winds"
}

pub Winds is Json

// In seconds, how often a change begins, and how long it lasts.
const change_gap = 600
const change_length = 120

pub const last_change = 17

// A calm spell is known by how many changes came before it. The last has no end.
pub type Spell = Int where 0 <= it <= last_change

// The calm spell that this second is in, or that the change which is under way leads to.
pub fn changes_begun(second: Size) -> Spell { Spell(min(second / change_gap, last_change)) }

pub fn spell_start(spell: Spell) -> Size {
  if spell == 0 { 0 } else { spell * change_gap + change_length }
}

// When the next change begins, or midnight after the last.
pub fn spell_end(spell: Spell) -> Size { (spell + 1) * change_gap }

// The timetable that README.md gives. It spells out its own figures, so that a slip in the code's
// can't change it too.
pub spec fn is_change_under_way(second: Int) -> Bool {
  10 * 60 <= second < 2 * 60 * 60 + 52 * 60 and second / 60 % 10 < 2
}

// The calm spell that this second is in, or none during a change.
pub fn spell_at(second: Size) -> Spell? {
  claim (result is none) == is_change_under_way(second)
  claim if result is some(spell) { spell == min(second / 600, 17) }

  spell = changes_begun(second)
  if second < spell_start(spell) { none } else { spell }
}

pub fn does_change_begin(second: Size) -> Bool {
  claim result == (is_change_under_way(second) and not is_change_under_way(second - 1))

  second > 0 and changes_begun(second) > changes_begun(second - 1)
}

// How far the change that's under way has got, from 0 to 1.
pub fn share_turned(second: Size) -> F64 { F64(second % change_gap) / F64(change_length) }

// Whether a change has been under way at any time since a reading.
pub fn has_changed_since(read: Size, now: Size) -> Bool {
  claim if read <= now {
    result == (read < now and any second in read..=now { is_change_under_way(second) })
  }

  // If she read it in a calm spell, the first second of the next change is the one to point to.
  spec next = 600 * (read / 600 + 1)
  prove next > 10_200 or is_change_under_way(next)

  read != now and (spell_at(read) is none or spell_at(read) != spell_at(now))
}

expect not has_changed_since(0, 599) and has_changed_since(599, 600)

expect not has_changed_since(660, 660)
  and has_changed_since(660, 661)
  and has_changed_since(719, 720)

expect not has_changed_since(720, 1199) and has_changed_since(599, 720)
expect has_changed_since(10_319, 10_320) and not has_changed_since(10_320, 11_500)
