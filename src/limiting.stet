// Holds a block of good form to a game's limits, taking its records as they're stored.

must not panic

import ./assets { BreachOf }
import ./bad_field { Field, Holder }
import ./format_rules as rules
import ./layout { Kind }
import ./limit_rules { animations_fit, sounds_fit, sprites_fit, step_count, steps_fit }
import ./limits { Bound, Breach, Limit, Limits, is_plain }
import ./reading { count_of, load, position_of, record_at, step_at }

// This holds one allocation at a time, so a host that gives it no heap leaks nothing if one fails.
pub fn check(block: [u8], limits: Limits) fails Breach {
  proved require rules.is_well_formed(block)
  claim succeeds == limit_rules.keeps_limits(block, limits)
  claim if fails breach { limit_rules.is_first_breach(block, limits, breach) }

  check_sprites_and_sounds(block, limits)
  if limits.depth is not none or limits.steps is not none or limits.duration is not none {
    check_animations(block, limits)
  }
}

spec fn is_in_an_asset(block: [u8], breach: Breach) -> Bool {
  match breach.holder {
    :row(row) => (row.table is :sprites and row.position < rules.count(block, :sprites))
      or (row.table is :sounds and row.position < rules.count(block, :sounds))
    :step(row) => row.animation < rules.count(block, :animations)
    :header | :directory(_) => false
  }
}

// Says which asset a breach is in.
pub fn with_name(block: [u8], breach: Breach) -> BreachOf {
  proved require rules.is_well_formed(block)
  proved require is_in_an_asset(block, breach)
  claim limit_rules.names_breach(block, breach, result)

  (record, step): (Int, Size?) = match breach.holder {
    :row(row) => (record_at(block, row.table, row.position), none)
    :step(row) => (record_at(block, :animations, row.animation), row.position)
    :header | :directory(_) => panic("no limit is about the header")
  }

  prove rules.links_to_string(block, record) by {
    if breach.holder is :step(row) { prove rules.is_good_animation(block, row.animation) }
    if breach.holder is :row(row) {
      prove rules.has_good_name_and_file(
        block,
        if row.table is :sprites { :sprites } else { :sounds },
        row.position,
      )
    }
  }

  asset = text_at(block, load(block, record, :asset_name))
  BreachOf { asset, step, field: breach.field, reason: breach.reason }
}

fn text_at(block: [u8], string: Int) -> [u8] {
  proved require rules.is_well_formed(block), rules.is_record(block, :strings, string)
  claim result == rules.text_of(block, string)

  prove rules.is_good_string(block, (string - rules.start(block, :strings)) / 8)
  start = load(block, string, :string_text)
  block[start..start + load(block, string, :string_size)]
}

spec fn are_judged(block: [u8], plain: [Bool]) -> Bool {
  plain.size == rules.count(block, :strings) and every i in 0..plain.size {
    plain[i] == limit_rules.is_plain_file(rules.text_of(block, rules.row(block, :strings, i)))
  }
}

// Returns whether each string is a plain file name. Any number of records may share a long one, so
// reading it for each of them would take quadratic time.
fn judge_strings(block: [u8]) -> List<Bool> {
  proved require rules.is_well_formed(block)
  claim are_judged(block, result)

  List.filled_by(
    count_of(block, :strings),
    i => is_plain(text_at(block, record_at(block, :strings, i))),
  )
}

inline fn check_file(block: [u8], string: Int, plain: [Bool], holder: Holder, field: Field)
    fails Breach {
  if not plain[position_of(block, :strings, string)] {
    fail Breach { holder, field, reason: :not_plain }
  }
}

inline fn check_amount(amount: Int, limit: Limit, given: u32?, holder: Holder, field: Field)
    fails Breach {
  if given is some(most) and amount > most {
    fail Breach { holder, field, reason: :over(Bound { limit, most }) }
  }
}

fn check_sprites_and_sounds(block: [u8], limits: Limits) fails Breach {
  proved require rules.is_well_formed(block)
  spec sprites_pass = sprites_fit(block, limits, rules.count(block, :sprites))
  claim succeeds == (sprites_pass and sounds_fit(block, limits, rules.count(block, :sounds)))
  claim if fails breach { limit_rules.is_first_breach(block, limits, breach) }

  plain: List<Bool> = if limits.plain_files { judge_strings(block) } else { [] }
  check_sprites(block, limits, plain)
  check_sounds(block, limits, plain)
}

fn check_sprites(block: [u8], limits: Limits, plain: [Bool]) fails Breach {
  proved require rules.is_well_formed(block)
  proved require not limits.plain_files or are_judged(block, plain)
  claim succeeds == sprites_fit(block, limits, rules.count(block, :sprites))
  claim if fails breach { limit_rules.is_first_in_sprites(block, limits, breach) }

  for i in 0..count_of(block, :sprites) {
    invariant sprites_fit(block, limits, i)

    prove rules.has_good_name_and_file(block, :sprites, i)
    holder = Holder.of_row(:sprites, i)
    sprite = record_at(block, :sprites, i)
    if limits.plain_files {
      check_file(block, load(block, sprite, :sprite_image), plain, holder, :image)
    }

    right = load(block, sprite, :sprite_x) + load(block, sprite, :sprite_width)
    bottom = load(block, sprite, :sprite_y) + load(block, sprite, :sprite_height)
    check_amount(right, :width, limits.width, holder, :width)
    check_amount(bottom, :height, limits.height, holder, :height)
  }
}

fn check_sounds(block: [u8], limits: Limits, plain: [Bool]) fails Breach {
  proved require rules.is_well_formed(block)
  proved require not limits.plain_files or are_judged(block, plain)
  claim succeeds == sounds_fit(block, limits, rules.count(block, :sounds))
  claim if fails breach { limit_rules.is_first_in_sounds(block, limits, breach) }

  for i in 0..count_of(block, :sounds) {
    invariant sounds_fit(block, limits, i)

    prove rules.has_good_name_and_file(block, :sounds, i)
    holder = Holder.of_row(:sounds, i)
    sound = record_at(block, :sounds, i)
    if limits.plain_files {
      check_file(block, load(block, sound, :sound_file), plain, holder, :file)
    }

    check_amount(load(block, sound, :sound_volume), :volume, limits.volume, holder, :volume)
  }
}

// What playing some steps takes. A total is only kept if it has a limit, and is otherwise 0. So
// these take no more room than an animation's record, however large the real ones are.
data Totals { depth: u32 = 0, steps: u32 = 0, duration: u32 = 0 }

// Whether these are the totals of the first n steps of animation i.
spec fn Totals.describe(self, block: [u8], limits: Limits, i: Int, n: Int) -> Bool {
  (limits.depth is none or @depth == limit_rules.depth(block, i, n))
    and (limits.steps is none or @steps == limit_rules.steps(block, i, n))
    and (limits.duration is none or @duration == limit_rules.duration(block, i, n))
}

spec fn are_known(block: [u8], limits: Limits, known: [Totals], n: Int) -> Bool {
  known.size == n and every i in 0..n { known[i].describe(block, limits, i, step_count(block, i)) }
}

// Returns what to keep of a running total, unless it's over its limit.
inline fn tally(total: Int, limit: Limit, given: u32?, holder: Holder, field: Field) -> u32
    fails Breach {
  check_amount(total, limit, given, holder, field)
  if given is none { 0 } else { u32(total) }
}

// Each animation comes after those that it plays, so their totals are known and nothing is played.
fn check_animations(block: [u8], limits: Limits) fails Breach {
  proved require rules.is_well_formed(block)
  claim succeeds == animations_fit(block, limits, rules.count(block, :animations))
  claim if fails breach { limit_rules.is_first_in_animations(block, limits, breach) }

  var known = List<Totals>()
  known.reserve_exact(count_of(block, :animations))
  for i in 0..count_of(block, :animations) {
    // The animations so far fit, and their totals are kept.
    invariant are_known(block, limits, known, i) and animations_fit(block, limits, i)

    known.push(add_up(block, limits, known, i))
  }
}

// Returns the totals of animation i, given those of the animations before it.
fn add_up(block: [u8], limits: Limits, known: [Totals], i: Size) -> Totals fails Breach {
  proved require rules.is_well_formed(block)
  proved require i < rules.count(block, :animations), are_known(block, limits, known, i)
  claim succeeds == steps_fit(block, limits, i, step_count(block, i))
  claim if succeeds { result.describe(block, limits, i, step_count(block, i)) }
  claim if fails breach { limit_rules.is_first_in_steps(block, limits, i, breach) }

  prove rules.is_good_animation(block, i)
  animation = record_at(block, :animations, i)
  var totals = Totals {}
  for j in 0..load(block, animation, :animation_step_count) {
    invariant totals.describe(block, limits, i, j) and steps_fit(block, limits, i, j)

    prove rules.is_good_step(block, animation, j)

    // So if this step goes over a limit, the whole animation does.
    proof limit_rules.totals_never_fall(block, i, j + 1, step_count(block, i))

    holder = Holder.of_step(i, j)
    step = step_at(block, animation, j)
    var depth = Int(totals.depth), steps = Int(totals.steps) + 1, duration = Int(totals.duration)
    if load(block, step, :step_kind) == Int(Kind.animation) {
      inner = known[position_of(block, :animations, load(block, step, :step_target))]
      depth = max(depth, Int(inner.depth) + 1)
      steps += inner.steps
      duration += inner.duration
    }

    totals.depth = tally(depth, :depth, limits.depth, holder, :target)
    totals.steps = tally(steps, :steps, limits.steps, holder, :target)
    check_amount(duration, :duration, limits.duration, holder, :target)
    duration += load(block, step, :step_hold_ms)
    totals.duration = tally(duration, :duration, limits.duration, holder, :hold_ms)
  }

  totals
}
