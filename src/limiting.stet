// Holds a block of good form to a game's limits, taking its records as they're stored.

must not panic

import ./assets { BreachOf }
import ./bad_field { Field, Holder, Row, StepRow }
import ./format_rules as rules
import ./layout { Kind, Table }
import ./limits { Bound, Breach, Limit, Limits, is_plain }

// This holds one allocation at a time, so a host that gives it no heap leaks nothing if one fails.
pub fn check(block: [u8], limits: Limits) fails Breach {
  proved require rules.is_well_formed(block)

  check_sprites_and_sounds(block, limits)
  if limits.depth is not none or limits.steps is not none or limits.duration is not none {
    check_animations(block, limits)
  }
}

// Says which asset a breach is in.
pub fn with_name(block: [u8], breach: Breach) -> BreachOf {
  proved require rules.is_well_formed(block)

  (record, step): (Int, Size?) = match breach.holder {
    :row(row) => (record_at(block, row.table, row.position), none)
    :step(row) => (record_at(block, :animations, row.animation), row.position)
    :header | :directory(_) => panic("no limit is about the header")
  }

  asset = text_at(block, word(block, record))
  BreachOf { asset, step, field: breach.field, reason: breach.reason }
}

// Fields are widened as they're read, so their sums are exact.
inline fn word(block: [u8], at: Int) -> Int { block.load_le32(at) }

inline fn start_of(block: [u8], table: Table) -> Int {
  word(block, layout.directory_start + Int(table) * 8)
}

inline fn count_of(block: [u8], table: Table) -> Int {
  word(block, layout.directory_start + Int(table) * 8 + 4)
}

inline fn record_at(block: [u8], table: Table, position: Int) -> Int {
  start_of(block, table) + position * table.record_size
}

inline fn position_of(block: [u8], table: Table, offset: Int) -> Int {
  (offset - start_of(block, table)) / table.record_size
}

inline fn text_at(block: [u8], string: Int) -> [u8] {
  start = word(block, string)
  block[start..start + word(block, string + 4)]
}

// Returns whether each string is a plain file name. Any number of records may share a long one, so
// reading it for each of them would take quadratic time.
fn judge_strings(block: [u8]) -> List<Bool> {
  proved require rules.is_well_formed(block)

  List.filled_by(
    count_of(block, :strings),
    i => is_plain(text_at(block, record_at(block, :strings, i))),
  )
}

inline fn check_file(block: [u8], at: Int, plain: [Bool], holder: Holder, field: Field)
    fails Breach {
  if not plain[position_of(block, :strings, word(block, at))] {
    fail Breach { holder, field, reason: :not_plain }
  }
}

inline fn check_amount(amount: Int, limit: Limit, given: u32?, holder: Holder, field: Field)
    fails Breach {
  if given is some(most) and amount > most {
    fail Breach { holder, field, reason: :over(Bound { limit, most }) }
  }
}

fn check_sprites_and_sounds(block: [u8], limits: Limits) fails Breach {
  proved require rules.is_well_formed(block)

  plain: List<Bool> = if limits.plain_files { judge_strings(block) } else { [] }
  check_sprites(block, limits, plain)
  check_sounds(block, limits, plain)
}

fn check_sprites(block: [u8], limits: Limits, plain: [Bool]) fails Breach {
  proved require rules.is_well_formed(block)

  for i in 0..count_of(block, :sprites) {
    holder = Holder.row(Row { table: :sprites, position: i })
    at = record_at(block, :sprites, i)
    if limits.plain_files { check_file(block, at + 4, plain, holder, :image) }
    right = word(block, at + 8) + word(block, at + 16)
    bottom = word(block, at + 12) + word(block, at + 20)
    check_amount(right, :width, limits.width, holder, :width)
    check_amount(bottom, :height, limits.height, holder, :height)
  }
}

fn check_sounds(block: [u8], limits: Limits, plain: [Bool]) fails Breach {
  proved require rules.is_well_formed(block)

  for i in 0..count_of(block, :sounds) {
    holder = Holder.row(Row { table: :sounds, position: i })
    at = record_at(block, :sounds, i)
    if limits.plain_files { check_file(block, at + 4, plain, holder, :file) }
    check_amount(word(block, at + 8), :volume, limits.volume, holder, :volume)
  }
}

// What playing some steps takes. A total is only kept if it has a limit, and is otherwise 0. So
// these take no more room than an animation's record, however large the real ones are.
data Totals { depth: u32 = 0, steps: u32 = 0, duration: u32 = 0 }

// Returns what to keep of a running total, unless it's over its limit.
inline fn tally(total: Int, limit: Limit, given: u32?, holder: Holder, field: Field) -> u32
    fails Breach {
  check_amount(total, limit, given, holder, field)
  if given is none { 0 } else { u32(total) }
}

// Each animation comes after those that it plays, so their totals are known and nothing is played.
fn check_animations(block: [u8], limits: Limits) fails Breach {
  proved require rules.is_well_formed(block)

  var known = List<Totals>()
  known.reserve_exact(count_of(block, :animations))
  for i in 0..count_of(block, :animations) { known.push(add_up(block, limits, known, i)) }
}

// Returns the totals of animation i, given those of the animations before it.
fn add_up(block: [u8], limits: Limits, known: [Totals], i: Size) -> Totals fails Breach {
  proved require rules.is_well_formed(block)

  animation = record_at(block, :animations, i)
  var totals = Totals {}
  for j in 0..word(block, animation + 8) {
    holder = Holder.step(StepRow { animation: i, position: j })
    at = word(block, animation + 4) + j * Table.steps.record_size
    var depth = Int(totals.depth), steps = Int(totals.steps) + 1, duration = Int(totals.duration)
    if word(block, at) == Int(Kind.animation) {
      inner = known[position_of(block, :animations, word(block, at + 4))]
      depth = max(depth, Int(inner.depth) + 1)
      steps += inner.steps
      duration += inner.duration
    }

    totals.depth = tally(depth, :depth, limits.depth, holder, :target)
    totals.steps = tally(steps, :steps, limits.steps, holder, :target)
    check_amount(duration, :duration, limits.duration, holder, :target)
    duration += word(block, at + 8)
    totals.duration = tally(duration, :duration, limits.duration, holder, :hold_ms)
  }

  totals
}
