// Defines when a block of good form keeps some limits, and its first field that doesn't, in the
// order that NOTES.md gives. Like format_rules, it calls none of the library's code.

import ./assets { BreachOf }
import ./bad_field { Field }
import ./content_rules { linked_text }
import ./format_rules { count, row, start, word }
import ./limits { Breach, Limit, Limits }

pub spec fn keeps_limits(block: [u8], limits: Limits) -> Bool {
  sprites_fit(block, limits, count(block, :sprites))
    and sounds_fit(block, limits, count(block, :sounds))
    and animations_fit(block, limits, count(block, :animations))
}

pub spec fn is_within(amount: Int, given: u32?) -> Bool {
  if given is some(most) { amount <= most } else { true }
}

// A part ends at each slash, and at the end of the file.
pub spec fn is_plain_file(file: [u8]) -> Bool {
  has_part_before(file, file.size) and every i in 0..file.size {
    not is_barred(file, i) and (file[i] != '/' or has_part_before(file, i))
  }
}

// Whether the part that ends here isn't empty, and ends in neither a dot nor a space.
pub spec fn has_part_before(file: [u8], end: Int) -> Bool {
  0 < end <= file.size and file[end - 1] != '/' and file[end - 1] != '.' and file[end - 1] != ' '
}

// Whether a backslash, a colon or a control character ends at this byte of some UTF-8.
pub spec fn is_barred(file: [u8], i: Int) -> Bool {
  0 <= i < file.size
    and (file[i] == '\\'
      or file[i] == ':'
      or file[i] < 0x20
      or file[i] == 0x7f
      or (i > 0 and file[i - 1] == 0xc2 and file[i] < 0xa0))
}

// This is about the sprite or the sound at this offset.
pub spec fn file_fits(block: [u8], limits: Limits, record: Int) -> Bool {
  not limits.plain_files or is_plain_file(linked_text(block, record + 4))
}

pub spec fn right_edge(block: [u8], sprite: Int) -> Int {
  word(block, sprite + 8) + word(block, sprite + 16)
}

pub spec fn bottom_edge(block: [u8], sprite: Int) -> Int {
  word(block, sprite + 12) + word(block, sprite + 20)
}

pub spec fn sprite_fits(block: [u8], limits: Limits, i: Int) -> Bool {
  sprite = row(block, :sprites, i)
  file_fits(block, limits, sprite)
    and is_within(right_edge(block, sprite), limits.width)
    and is_within(bottom_edge(block, sprite), limits.height)
}

pub spec fn sound_fits(block: [u8], limits: Limits, i: Int) -> Bool {
  sound = row(block, :sounds, i)
  file_fits(block, limits, sound) and is_within(word(block, sound + 8), limits.volume)
}

// These are about the first n records of a table.
pub spec fn sprites_fit(block: [u8], limits: Limits, n: Int) -> Bool {
  every i in 0..n { sprite_fits(block, limits, i) }
}

pub spec fn sounds_fit(block: [u8], limits: Limits, n: Int) -> Bool {
  every i in 0..n { sound_fits(block, limits, i) }
}

pub spec fn animations_fit(block: [u8], limits: Limits, n: Int) -> Bool {
  every i in 0..n { steps_fit(block, limits, i, step_count(block, i)) }
}

// From here on, an animation is known by its position in its table.
pub spec fn step_count(block: [u8], i: Int) -> Int { word(block, row(block, :animations, i) + 8) }

pub spec fn step_at(block: [u8], i: Int, j: Int) -> Int {
  word(block, row(block, :animations, i) + 4) + 12 * j
}

// The animation that step j of animation i plays, if any. In a block of good form it's an earlier
// one, and saying so here shows that the definitions below end.
pub spec fn played(block: [u8], i: Int, j: Int) -> Int? {
  inner = (word(block, step_at(block, i, j) + 4) - start(block, :animations)) / 12
  if word(block, step_at(block, i, j)) == 2 and 0 <= inner < i { inner } else { none }
}

// A step's own wait. This is never -1 for being outside the block, so no total can fall.
pub spec fn wait(block: [u8], i: Int, j: Int) -> Int {
  max(word(block, step_at(block, i, j) + 8), 0)
}

// The depth of the first n steps of animation i.
pub spec fn depth(block: [u8], i: Int, n: Int) -> Int {
  claim result >= 0
  decreases (i, n)

  if n <= 0 { return 0 }
  inner = played(block, i, n - 1) else return depth(block, i, n - 1)
  max(depth(block, i, n - 1), 1 + depth(block, inner, step_count(block, inner)))
}

// How many steps those take, with all that they play.
pub spec fn steps(block: [u8], i: Int, n: Int) -> Int {
  claim result >= 0
  decreases (i, n)

  if n <= 0 { return 0 }
  inner = played(block, i, n - 1) else return steps(block, i, n - 1) + 1
  steps(block, i, n - 1) + 1 + steps(block, inner, step_count(block, inner))
}

// How long those last, with all that they play.
pub spec fn duration(block: [u8], i: Int, n: Int) -> Int {
  claim result >= 0
  decreases (i, n)

  if n <= 0 { return 0 }
  own = duration(block, i, n - 1) + wait(block, i, n - 1)
  inner = played(block, i, n - 1) else return own
  own + duration(block, inner, step_count(block, inner))
}

pub spec fn steps_fit(block: [u8], limits: Limits, i: Int, n: Int) -> Bool {
  is_within(depth(block, i, n), limits.depth)
    and is_within(steps(block, i, n), limits.steps)
    and is_within(duration(block, i, n), limits.duration)
}

// Whether this field breaks a limit for this reason, and all that's judged before it passes.
pub spec fn is_first_breach(block: [u8], limits: Limits, breach: Breach) -> Bool {
  if not sprites_fit(block, limits, count(block, :sprites)) {
    return is_first_in_sprites(block, limits, breach)
  }

  if not sounds_fit(block, limits, count(block, :sounds)) {
    return is_first_in_sounds(block, limits, breach)
  }

  is_first_in_animations(block, limits, breach)
}

spec fn is_over(breach: Breach, field: Field, limit: Limit, given: u32?) -> Bool {
  breach.field == field
    and breach.reason is :over(bound)
    and bound.limit == limit
    and given == bound.most
}

pub spec fn is_first_in_sprites(block: [u8], limits: Limits, breach: Breach) -> Bool {
  :row(place) = breach.holder else return false
  sprite = row(block, :sprites, place.position)
  place.table is :sprites
    and place.position < count(block, :sprites)
    and sprites_fit(block, limits, place.position)
    and not sprite_fits(block, limits, place.position)
    and if not file_fits(block, limits, sprite) {
      breach.field is :image and breach.reason is :not_plain
    } else if not is_within(right_edge(block, sprite), limits.width) {
      is_over(breach, :width, :width, limits.width)
    } else {
      is_over(breach, :height, :height, limits.height)
    }
}

pub spec fn is_first_in_sounds(block: [u8], limits: Limits, breach: Breach) -> Bool {
  :row(place) = breach.holder else return false
  place.table is :sounds
    and place.position < count(block, :sounds)
    and sounds_fit(block, limits, place.position)
    and not sound_fits(block, limits, place.position)
    and if not file_fits(block, limits, row(block, :sounds, place.position)) {
      breach.field is :file and breach.reason is :not_plain
    } else {
      is_over(breach, :volume, :volume, limits.volume)
    }
}

pub spec fn is_first_in_animations(block: [u8], limits: Limits, breach: Breach) -> Bool {
  :step(place) = breach.holder else return false
  place.animation < count(block, :animations)
    and animations_fit(block, limits, place.animation)
    and is_first_in_steps(block, limits, place.animation, breach)
}

// Totals never fall, so if the steps before this one fit together, then each of them passed.
pub spec fn is_first_in_steps(block: [u8], limits: Limits, i: Int, breach: Breach) -> Bool {
  :step(place) = breach.holder else return false
  j = Int(place.position)
  place.animation == i
    and j < step_count(block, i)
    and steps_fit(block, limits, i, j)
    and not steps_fit(block, limits, i, j + 1)
    and if not is_within(depth(block, i, j + 1), limits.depth) {
      is_over(breach, :target, :depth, limits.depth)
    } else if not is_within(steps(block, i, j + 1), limits.steps) {
      is_over(breach, :target, :steps, limits.steps)
    } else if not is_within(duration(block, i, j + 1) - wait(block, i, j), limits.duration) {
      is_over(breach, :target, :duration, limits.duration)
    } else {
      is_over(breach, :hold_ms, :duration, limits.duration)
    }
}

// Whether `named` has this breach's field and reason, its asset's name and any step's position.
pub spec fn names_breach(block: [u8], breach: Breach, named: BreachOf) -> Bool {
  named.field == breach.field and named.reason == breach.reason and match breach.holder {
    :row(place) => {
      record = row(block, if place.table is :sprites { :sprites } else { :sounds }, place.position)
      named.asset == linked_text(block, record) and named.step is none
    }
    :step(place) => named.asset == linked_text(block, row(block, :animations, place.animation))
      and named.step == place.position
    :header | :directory(_) => false
  }
}

pub proof fn totals_never_fall(block: [u8], i: Int, a: Int, b: Int) {
  require 0 <= a <= b
  claim depth(block, i, a) <= depth(block, i, b)
  claim steps(block, i, a) <= steps(block, i, b)
  claim duration(block, i, a) <= duration(block, i, b)
  decreases b

  if a < b { totals_never_fall(block, i, a, b - 1) }
}
