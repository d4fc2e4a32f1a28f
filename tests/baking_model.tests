// Compares `bake` with what the README promises, on generated assets. Blocks are read here as a
// game would read them, with FORMAT.md's numbers and none of the library's.

import random
import ../baked { bake, verify }
import ../src/assets { Asset, Step, StepOf }
import ../src/layout { Kind }
import ../src/samples { animation, play, sound, sprite }
import ./drafts { Draft, DraftStep, Word, mended, with_assets }
import ./plain_reader { string, word }

// Returns the offset of a name's index entry, by a binary search.
fn find_entry(block: [u8], name: [u8]) -> Int? {
  entries = List.filled_by(word(block, 64), i => word(block, 60) + 12 * i)
  entry = try entries.get(entries.partition_point(at => string(block, at).less(name)))
  if string(block, entry) == name { entry } else { none }
}

fn expect_stored(block: [u8], asset: Asset) {
  entry = find_entry(block, asset.name) else panic("an asset isn't in the index")
  at = word(block, entry + 8)
  expect string(block, at) == asset.name
  match asset.content {
    :sprite(sprite) => {
      expect word(block, entry + 4) == 0 and string(block, at + 4) == sprite.image
      expect block[at + 8..at + 24].load_le32s(n => n)
        == [sprite.x, sprite.y, sprite.width, sprite.height]
    }
    :sound(sound) => {
      expect word(block, entry + 4) == 1 and string(block, at + 4) == sound.file
      expect word(block, at + 8) == sound.volume
    }
    :animation(steps) => {
      expect word(block, entry + 4) == 2 and word(block, at + 8) == steps.size
      for i, step in steps {
        stored = word(block, at + 4) + 12 * i
        expect word(block, stored) == Int(step.kind) and word(block, stored + 8) == step.hold_ms
        expect string(block, word(block, stored + 4)) == step.target
      }
    }
  }
}

test "a baked block is approved, and holds just what went in" (drafts: List<Draft>) {
  good = mended(drafts)
  with_assets(good, assets => {
    block = bake(assets)
    expect verify(block) succeeds
    for asset in assets { expect_stored(block, asset) }
    expect word(block, 64) == assets.size

    var used = Set.of(good.map(draft => draft.name))
    used.extend(good.filter(draft => draft.kind != :animation).map(draft => draft.file))
    expect word(block, 16) == used.size
  })
}

// The names in one table, whose offset and count the header has at `entry`.
fn stored_names(block: [u8], entry: Int, record_size: Int) -> List<Text> {
  List.filled_by(
    word(block, entry + 4),
    i => string(block, word(block, entry) + record_size * i).utf8_lossy(),
  )
}

// Adds an animation that isn't yet placed, after those that it plays.
fn place_animation(edit placed: List<Text>, drafts: [Draft], name: Word) {
  if placed.has(name.text) { return }
  draft = drafts.first_where(each => each.name == name) else panic("no such animation")
  for step in draft.steps {
    if step.kind == :animation { place_animation(edit placed, drafts, step.target) }
  }

  placed.push(name.text)
}

test "records are in the order that FORMAT.md gives" (drafts: List<Draft>) {
  good = mended(drafts)
  var sprites = List<Text>(), sounds = List<Text>(), animations = List<Text>()
  for draft in good.sorted_by(each => each.name.text) {
    match draft.kind {
      :sprite => sprites.push(draft.name.text)
      :sound => sounds.push(draft.name.text)
      :animation => place_animation(edit animations, good, draft.name)
    }
  }

  with_assets(good, assets => {
    block = bake(assets)
    expect stored_names(block, 28, 24) == sprites
    expect stored_names(block, 36, 12) == sounds
    expect stored_names(block, 44, 12) == animations
  })
}

// The block, or else the refusal's message.
fn outcome(drafts: [Draft]) -> List<u8> {
  var result = List<u8>()
  with_assets(drafts, assets => {
    result = bake(assets) catch problem { concat(["{problem}"]) }
  })

  result
}

test "the order changes neither a block nor a refusal" (drafts: List<Draft>, seed: Int) {
  var rng = random.new(seed)
  for original in [copy drafts, mended(drafts)] {
    var shuffled = copy original
    rng.shuffle(edit shuffled)
    expect outcome(shuffled) == outcome(original)
  }
}

test "adding assets again changes neither a block nor a refusal" (drafts: List<Draft>, seed: Int) {
  var rng = random.new(seed)
  for original in [copy drafts, mended(drafts)] {
    expect outcome(original + original) == outcome(original)

    var repeated = original.flat_map(draft => List.filled(1 + rng.below(3), draft))
    rng.shuffle(edit repeated)
    expect outcome(repeated) == outcome(original)
  }
}

// The name that has to be refused, found by comparing every pair.
fn clashing_name(assets: [Asset]) -> [u8]? {
  mixed = assets.filter(a => assets.any(b => a.name == b.name and a.kind() != b.kind()))
  differing = assets.filter(a => assets.any(b => a.name == b.name and a != b))
  mixed.map(asset => asset.name).min() else differing.map(asset => asset.name).min()
}

test "any six of a few assets that share names are baked or refused as the notes say" {
  choices = [sprite("a"), sprite("a", "x"), sound("a"), sprite("b"), sprite("b", "x"), sound("b")]
  for number in 0..6.pow(6) {
    assets = List.filled_by(6, i => choices[number / 6.pow(i) % 6])
    if clashing_name(assets) is some(name) {
      expect bake(assets) fails :duplicate_name(blamed) and blamed == name
    } else {
      expect bake(assets) == bake(choices.filter(asset => assets.has(asset)))
    }
  }
}

fn step_at(assets: [Asset], place: StepOf) -> Step {
  asset = assets.first_where(each => each.name == place.animation) else panic("no such animation")
  :animation(steps) = asset.content else panic("that isn't an animation")
  steps[place.step]
}

// Whether this step plays that animation, within this many levels.
fn leads_back(assets: [Asset], step: Step, name: [u8], levels: Int) -> Bool {
  if levels == 0 or step.kind != :animation { return false }
  step.target == name or assets.any(asset => {
    asset.name == step.target
      and asset.steps().any(next => leads_back(assets, next, name, levels - 1))
  })
}

fn expect_a_true_refusal(assets: [Asset]) {
  _ = bake(assets) catch problem {
    match problem {
      :duplicate_name(name) => { expect clashing_name(assets) == name }
      :unknown_target(place) => {
        expect assets.all(asset => asset.name != step_at(assets, place).target)
      }
      :wrong_kind(place) => {
        step = step_at(assets, place)
        expect assets.any(asset => asset.name == step.target and asset.kind() != step.kind)
      }
      :contains_itself(place) => {
        expect leads_back(assets, step_at(assets, place), place.animation, assets.size)
      }
      else => panic("drafts are small, and their texts are good")
    }
  }
}

// Raw drafts nearly always have an early fault, so this also puts one stray step among good ones.
test "a refusal names a real fault" (drafts: List<Draft>, chosen: u8, place: u8) {
  with_assets(drafts, expect_a_true_refusal)

  good = mended(drafts)
  if good.is_empty() { return }
  i = Int(chosen) % good.size
  for kind in Kind.all {
    for target in Word.all {
      var changed = copy good, steps = copy good[i].steps.first_items(3)
      steps.insert(Int(place) % (steps.size + 1), DraftStep { kind, target, hold_ms: 0 })
      changed[i] = Draft { ..good[i], kind: :animation, steps }
      with_assets(changed, expect_a_true_refusal)
    }
  }
}

test "a bad name or file is blamed on the asset that has it" {
  names = ["a", "b", "c", "d"]
  culprit = each(0..4)
  byte = each(u8(0), u8(0xff))
  spoiled = concat([names[culprit], [byte]])
  var assets = names.map(name => sound(name))

  assets[culprit] = each(sprite(spoiled), sound(spoiled), animation(spoiled, []))
  expect bake(assets) fails :bad_name(blamed) and blamed == spoiled

  assets[culprit] = each(sprite(names[culprit], spoiled), sound(names[culprit], spoiled))
  expect bake(assets) fails :bad_file(owner) and owner == names[culprit]
}

// Whether `to` is played by `from`, within this many levels. Bit 4 * i + j says that i plays j.
fn reaches(edges: Int, from: Int, to: Int, levels: Int) -> Bool {
  levels > 0
    and [0, 1, 2, 3].any(
      next => plays(edges, from, next) and (next == to or reaches(edges, next, to, levels - 1))
    )
}

fn plays(edges: Int, from: Int, to: Int) -> Bool { (edges >> (4 * from + to)) & 1 == 1 }

test "of all the ways that four animations can play each other, just the cycles are refused" {
  set_time_limit(120s)
  names = ["0", "1", "2", "3"]
  var baked_count = 0
  for edges in 0..1 << 16 {
    steps = List.filled_by(
      4,
      from => [0, 1, 2, 3].filter(to => plays(edges, from, to)).map(to => play(names[to])),
    )

    block = bake(List.filled_by(4, i => animation(names[i], steps[i]))) catch problem {
      :contains_itself(step) = problem else panic("only a cycle can be wrong here")
      culprit = step.animation.to_int() else panic("the names are numbers")
      next = steps[culprit][step.step].target.to_int() else panic("the names are numbers")
      expect next == culprit or reaches(edges, next, culprit, 4)
      continue
    }

    expect verify(block) succeeds
    baked_count += 1
  }

  expect baked_count == 543  // This is the number of acyclic graphs on four labeled nodes.
}
