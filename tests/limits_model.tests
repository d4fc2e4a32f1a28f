// Compares the limits with a player that really takes every step, on generated assets. Blocks are
// read here with FORMAT.md's numbers and none of the library's.

import random
import ../baked { bake }
import ../src/escaping { escaped }
import ../src/limits { Limits }
import ../src/samples { bad_field_in, refusal, the_walk, verdict_under }
import ./drafts { Draft, DraftStep, mended, with_assets }
import ./plain_reader { string, word }

fn is_plain(file: Str) -> Bool {
  file.split('/').all(part => {
    last = part.char_list().last() else return false
    last is not '.' | ' '
      and not part.char_list().any(c => Int(c) is 0x5c | 0x3a | 0..=0x1f | 0x7f..=0x9f)
  })
}

type Player { deepest: Int = 0, steps_taken: Int = 0, now_ms: Int = 0 }

// Takes a step, but doesn't yet wait.
fn Player.begin_step(edit self, block: [u8], step: Int, level: Int) {
  @steps_taken += 1
  if word(block, step) != 2 { return }
  @deepest = max(@deepest, level + 1)
  inner = word(block, step + 4)
  for j in 0..word(block, inner + 8) {
    @begin_step(block, word(block, inner + 4) + 12 * j, level + 1)
    @now_ms += word(block, word(block, inner + 4) + 12 * j + 8)
  }
}

// One thing to judge, with its place as verifying and baking name it. A file's amount is 1 if it
// isn't plain.
data Reading { path: Text, place: Text, limit: Text, amount: Int }

fn readings(block: [u8]) -> List<Reading> {
  var found = List<Reading>()
  for (table, entry, size) in [("sprites", 28, 24), ("sounds", 36, 12)] {
    for i in 0..word(block, entry + 4) {
      at = word(block, entry) + size * i
      odd = if is_plain(string(block, at + 4).utf8_lossy()) { 0 } else { 1 }
      var fields: List<(Str, Int)> = [("file", odd), ("volume", word(block, at + 8))]
      if table == "sprites" {
        fields = [
          ("image", odd),
          ("width", word(block, at + 8) + word(block, at + 16)),
          ("height", word(block, at + 12) + word(block, at + 20)),
        ]
      }

      for (field, amount) in fields {
        place = "the {field} of \"{escaped(string(block, at))}\""
        found.push(Reading { path: "{table}[{i}].{field}", place, limit: field, amount })
      }
    }
  }

  for i in 0..word(block, 48) {
    at = word(block, 44) + 12 * i
    var player = Player {}
    for j in 0..word(block, at + 8) {
      step = word(block, at + 4) + 12 * j
      player.begin_step(block, step, 0)
      before_waiting = player.now_ms
      player.now_ms += word(block, step + 8)
      for (field, limit, amount) in [
        ("target", "depth", player.deepest),
        ("target", "steps", player.steps_taken),
        ("target", "duration", before_waiting),
        ("hold_ms", "duration", player.now_ms),
      ] {
        place = "step {j} of \"{escaped(string(block, at))}\""
        found.push(Reading { path: "animations[{i}].steps[{j}].{field}", place, limit, amount })
      }
    }
  }

  found
}

fn reason(reading: Reading, limits: Limits) -> Text? {
  given = match reading.limit {
    "width" => limits.width
    "height" => limits.height
    "volume" => limits.volume
    "depth" => limits.depth
    "steps" => limits.steps
    "duration" => limits.duration
    else => return if limits.plain_files and reading.amount > 0 {
      "isn't a plain file name"
    } else {
      none
    }
  }

  most = try given
  if reading.amount > most { "goes over the {reading.limit} limit of {most}" } else { none }
}

// What verifying and baking should each say.
fn expected(all: [Reading], limits: Limits) -> (Text, Text) {
  for reading in all {
    if reason(reading, limits) is some(why) {
      return ("{reading.path} {why}", "{reading.place} {why}")
    }
  }

  ("approved", "baked")
}

// Half the time there's no limit, and else it's at one of the real amounts or just under.
fn draw_limit(edit rng: random.Rng, all: [Reading], limit: Str) -> u32? {
  if rng.below(2) == 0 { return none }
  amounts = all.filter(reading => reading.limit == limit).map(reading => reading.amount) + [0]
  amount = max(amounts[rng.below(amounts.size)], amounts[rng.below(amounts.size)])
  u32((amount - rng.below(2)).clamp(0, 0xffff_ffff))
}

fn draw_limits(edit rng: random.Rng, all: [Reading]) -> Limits {
  Limits {
    width: draw_limit(edit rng, all, "width"),
    height: draw_limit(edit rng, all, "height"),
    volume: draw_limit(edit rng, all, "volume"),
    depth: draw_limit(edit rng, all, "depth"),
    steps: draw_limit(edit rng, all, "steps"),
    duration: draw_limit(edit rng, all, "duration"),
    plain_files: rng.below(2) == 0,
  }
}

fn expect_the_players_answers(drafts: [Draft], seed: Int) {
  var rng = random.new(seed)
  with_assets(mended(drafts), assets => {
    block = bake(assets)
    all = readings(block)
    var shuffled = copy assets
    for _ in 0..20 {
      limits = draw_limits(edit rng, all)
      rng.shuffle(edit shuffled)
      expect (verdict_under(block, limits), refusal(shuffled, limits)) == expected(all, limits)
    }
  })
}

test "verifying and baking give the player's answer, in any order" (
  drafts: List<Draft>,
  seed: Int,
) {
  expect_the_players_answers(drafts, seed)
}

// Generated assets seldom nest deeply, and their waits are often too long for any limit.
test "so they do when all the assets are animations with short waits" (
  drafts: List<Draft>,
  seed: Int,
) {
  animations = drafts.map(draft => Draft {
    ..draft,
    kind: :animation,
    steps: draft.steps.map(step => DraftStep { ..step, hold_ms: step.hold_ms % 100 }),
  })

  expect_the_players_answers(animations, seed)
}

// A player's block needn't be one that baking would make.
test "a block with any one bit flipped gets its old refusal, or else the player's answer" {
  var block = the_walk(), rng = random.new(1)
  for bit in 0..block.size * 8 {
    block[bit / 8] ^= u8(1) << (bit % 8)
    bad_form = bad_field_in(block)?.message()
    all = readings(if bad_form is none { block } else { the_walk() })
    for _ in 0..5 {
      limits = draw_limits(edit rng, all)
      expect verdict_under(block, limits) == (bad_form else expected(all, limits).0)
    }

    block[bit / 8] ^= u8(1) << (bit % 8)
  }
}
