// Holds a block of good form to a game's limits, taking its records as they're stored.

must not panic

import ./assets { BreachOf }
import ./bad_field { Field, Holder, Row, StepRow }
import ./format_rules as rules
import ./layout { Kind, Table }
import ./limit_rules { animations_fit, sounds_fit, sprites_fit, step_count, steps_fit }
import ./limits { Bound, Breach, Limit, Limits, is_plain }

// This holds one allocation at a time, so a host that gives it no heap leaks nothing if one fails.
pub fn check(block: [u8], limits: Limits) fails Breach {
  proved require rules.is_well_formed(block)
  claim succeeds == limit_rules.keeps_limits(block, limits)
  claim if fails breach { limit_rules.is_first_breach(block, limits, breach) }

  check_sprites_and_sounds(block, limits)
  if limits.depth is not none or limits.steps is not none or limits.duration is not none {
    check_animations(block, limits)
  }
}

spec fn is_in_an_asset(block: [u8], breach: Breach) -> Bool {
  match breach.holder {
    :row(row) => (row.table is :sprites and row.position < rules.count(block, :sprites))
      or (row.table is :sounds and row.position < rules.count(block, :sounds))
    :step(row) => row.animation < rules.count(block, :animations)
    :header | :directory(_) => false
  }
}

// Says which asset a breach is in.
pub fn with_name(block: [u8], breach: Breach) -> BreachOf {
  proved require rules.is_well_formed(block)
  proved require is_in_an_asset(block, breach)
  claim limit_rules.names_breach(block, breach, result)

  (record, step): (Int, Size?) = match breach.holder {
    :row(row) => (record_at(block, row.table, row.position), none)
    :step(row) => (record_at(block, :animations, row.animation), row.position)
    :header | :directory(_) => panic("no limit is about the header")
  }

  prove rules.links_to_string(block, record) by {
    if breach.holder is :step(row) { prove rules.is_good_animation(block, row.animation) }
    if breach.holder is :row(row) {
      prove rules.has_good_name_and_file(
        block,
        if row.table is :sprites { :sprites } else { :sounds },
        row.position,
      )
    }
  }

  asset = text_at(block, word(block, record))
  BreachOf { asset, step, field: breach.field, reason: breach.reason }
}

// Fields are widened as they're read, so their sums are exact.
inline fn word(block: [u8], at: Int) -> Int { block.load_le32(at) }

inline fn start_of(block: [u8], table: Table) -> Int {
  word(block, layout.directory_start + Int(table) * 8)
}

inline fn count_of(block: [u8], table: Table) -> Int {
  word(block, layout.directory_start + Int(table) * 8 + 4)
}

inline fn record_at(block: [u8], table: Table, position: Int) -> Int {
  start_of(block, table) + position * table.record_size
}

inline fn position_of(block: [u8], table: Table, offset: Int) -> Int {
  (offset - start_of(block, table)) / table.record_size
}

fn text_at(block: [u8], string: Int) -> [u8] {
  proved require rules.is_well_formed(block), rules.is_record(block, :strings, string)
  claim result == rules.text_of(block, string)

  prove rules.is_good_string(block, (string - rules.start(block, :strings)) / 8)
  start = word(block, string)
  block[start..start + word(block, string + 4)]
}

spec fn are_judged(block: [u8], plain: [Bool]) -> Bool {
  plain.size == rules.count(block, :strings) and every i in 0..plain.size {
    plain[i] == limit_rules.is_plain_file(rules.text_of(block, rules.row(block, :strings, i)))
  }
}

// Returns whether each string is a plain file name. Any number of records may share a long one, so
// reading it for each of them would take quadratic time.
fn judge_strings(block: [u8]) -> List<Bool> {
  proved require rules.is_well_formed(block)
  claim are_judged(block, result)

  List.filled_by(
    count_of(block, :strings),
    i => is_plain(text_at(block, record_at(block, :strings, i))),
  )
}

inline fn check_file(block: [u8], at: Int, plain: [Bool], holder: Holder, field: Field)
    fails Breach {
  if not plain[position_of(block, :strings, word(block, at))] {
    fail Breach { holder, field, reason: :not_plain }
  }
}

inline fn check_amount(amount: Int, limit: Limit, given: u32?, holder: Holder, field: Field)
    fails Breach {
  if given is some(most) and amount > most {
    fail Breach { holder, field, reason: :over(Bound { limit, most }) }
  }
}

fn check_sprites_and_sounds(block: [u8], limits: Limits) fails Breach {
  proved require rules.is_well_formed(block)
  spec sprites_pass = sprites_fit(block, limits, rules.count(block, :sprites))
  claim succeeds == (sprites_pass and sounds_fit(block, limits, rules.count(block, :sounds)))
  claim if fails breach { limit_rules.is_first_breach(block, limits, breach) }

  plain: List<Bool> = if limits.plain_files { judge_strings(block) } else { [] }
  check_sprites(block, limits, plain)
  check_sounds(block, limits, plain)
}

fn check_sprites(block: [u8], limits: Limits, plain: [Bool]) fails Breach {
  proved require rules.is_well_formed(block)
  proved require not limits.plain_files or are_judged(block, plain)
  claim succeeds == sprites_fit(block, limits, rules.count(block, :sprites))
  claim if fails breach { limit_rules.is_first_in_sprites(block, limits, breach) }

  for i in 0..count_of(block, :sprites) {
    invariant sprites_fit(block, limits, i)

    prove rules.has_good_name_and_file(block, :sprites, i)
    holder = Holder.row(Row { table: :sprites, position: i })
    at = record_at(block, :sprites, i)
    if limits.plain_files { check_file(block, at + 4, plain, holder, :image) }
    right = word(block, at + 8) + word(block, at + 16)
    bottom = word(block, at + 12) + word(block, at + 20)
    check_amount(right, :width, limits.width, holder, :width)
    check_amount(bottom, :height, limits.height, holder, :height)
  }
}

fn check_sounds(block: [u8], limits: Limits, plain: [Bool]) fails Breach {
  proved require rules.is_well_formed(block)
  proved require not limits.plain_files or are_judged(block, plain)
  claim succeeds == sounds_fit(block, limits, rules.count(block, :sounds))
  claim if fails breach { limit_rules.is_first_in_sounds(block, limits, breach) }

  for i in 0..count_of(block, :sounds) {
    invariant sounds_fit(block, limits, i)

    prove rules.has_good_name_and_file(block, :sounds, i)
    holder = Holder.row(Row { table: :sounds, position: i })
    at = record_at(block, :sounds, i)
    if limits.plain_files { check_file(block, at + 4, plain, holder, :file) }
    check_amount(word(block, at + 8), :volume, limits.volume, holder, :volume)
  }
}

// What playing some steps takes. A total is only kept if it has a limit, and is otherwise 0. So
// these take no more room than an animation's record, however large the real ones are.
data Totals { depth: u32 = 0, steps: u32 = 0, duration: u32 = 0 }

// Whether these are the totals of the first n steps of animation i.
spec fn Totals.describe(self, block: [u8], limits: Limits, i: Int, n: Int) -> Bool {
  (limits.depth is none or @depth == limit_rules.depth(block, i, n))
    and (limits.steps is none or @steps == limit_rules.steps(block, i, n))
    and (limits.duration is none or @duration == limit_rules.duration(block, i, n))
}

spec fn are_known(block: [u8], limits: Limits, known: [Totals], n: Int) -> Bool {
  known.size == n and every i in 0..n { known[i].describe(block, limits, i, step_count(block, i)) }
}

// Returns what to keep of a running total, unless it's over its limit.
inline fn tally(total: Int, limit: Limit, given: u32?, holder: Holder, field: Field) -> u32
    fails Breach {
  check_amount(total, limit, given, holder, field)
  if given is none { 0 } else { u32(total) }
}

// Each animation comes after those that it plays, so their totals are known and nothing is played.
fn check_animations(block: [u8], limits: Limits) fails Breach {
  proved require rules.is_well_formed(block)
  claim succeeds == animations_fit(block, limits, rules.count(block, :animations))
  claim if fails breach { limit_rules.is_first_in_animations(block, limits, breach) }

  var known = List<Totals>()
  known.reserve_exact(count_of(block, :animations))
  for i in 0..count_of(block, :animations) {
    // The animations so far fit, and their totals are kept.
    invariant are_known(block, limits, known, i) and animations_fit(block, limits, i)

    known.push(add_up(block, limits, known, i))
  }
}

// Returns the totals of animation i, given those of the animations before it.
fn add_up(block: [u8], limits: Limits, known: [Totals], i: Size) -> Totals fails Breach {
  proved require rules.is_well_formed(block)
  proved require i < rules.count(block, :animations), are_known(block, limits, known, i)
  claim succeeds == steps_fit(block, limits, i, step_count(block, i))
  claim if succeeds { result.describe(block, limits, i, step_count(block, i)) }
  claim if fails breach { limit_rules.is_first_in_steps(block, limits, i, breach) }

  prove rules.is_good_animation(block, i)
  animation = record_at(block, :animations, i)
  var totals = Totals {}
  for j in 0..word(block, animation + 8) {
    invariant totals.describe(block, limits, i, j) and steps_fit(block, limits, i, j)

    prove rules.is_good_step(block, animation, j)

    // So if this step goes over a limit, the whole animation does.
    proof limit_rules.totals_never_fall(block, i, j + 1, step_count(block, i))

    holder = Holder.step(StepRow { animation: i, position: j })
    at = word(block, animation + 4) + j * Table.steps.record_size
    var depth = Int(totals.depth), steps = Int(totals.steps) + 1, duration = Int(totals.duration)
    if word(block, at) == Int(Kind.animation) {
      inner = known[position_of(block, :animations, word(block, at + 4))]
      depth = max(depth, Int(inner.depth) + 1)
      steps += inner.steps
      duration += inner.duration
    }

    totals.depth = tally(depth, :depth, limits.depth, holder, :target)
    totals.steps = tally(steps, :steps, limits.steps, holder, :target)
    check_amount(duration, :duration, limits.duration, holder, :target)
    duration += word(block, at + 8)
    totals.duration = tally(duration, :duration, limits.duration, holder, :hold_ms)
  }

  totals
}
