// Small generated sets of assets. With so few words, their names, files and targets often meet.

import ../src/assets { Asset, Sound, Sprite, Step }
import ../src/layout { Kind }

pub table Word | text: Str {
  empty        | ""
  a            | "a"
  ab           | "ab"
  abc          | "abc"
  abcd         | "abcd"
  upper        | "B"
  long         | "a longer name"
  accent       | "é"
}

pub data DraftStep { kind: Kind, target: Word, hold_ms: u32 }
pub type DraftSteps = List<DraftStep> where it.size <= 4
pub data Draft { name: Word, kind: Kind, file: Word, numbers: [u32; 4], steps: DraftSteps }

// Passes the drafts to `use` as assets, which borrow their steps and so can't be returned.
pub fn with_assets<E>(drafts: [Draft], use: fn([Asset]) fails E) {
  steps = drafts.map(draft => draft.steps.map(step => Step {
    kind: step.kind,
    target: step.target.text,
    hold_ms: step.hold_ms,
  }))

  var assets = List<Asset>()
  for i, draft in drafts {
    [x, y, width, height] = draft.numbers
    assets.push(Asset {
      name: draft.name.text,
      content: match draft.kind {
        :sprite => :sprite(Sprite { image: draft.file.text, x, y, width, height })
        :sound => :sound(Sound { file: draft.file.text, volume: x })
        :animation => :animation(steps[i])
      },
    })
  }

  use(assets)
}

// Makes drafts bakeable, by dropping repeated names and pointing each step at an earlier draft.
pub fn mended(drafts: [Draft]) -> List<Draft> {
  var kept = List<Draft>()
  for draft in drafts {
    if kept.any(other => other.name == draft.name) { continue }
    var steps = List<DraftStep>()
    for step in draft.steps {
      if kept.is_empty() { break }
      target = kept[Int(step.target) % kept.size]
      steps.push(DraftStep { kind: target.kind, target: target.name, hold_ms: step.hold_ms })
    }

    kept.push(Draft { ..draft, steps })
  }

  kept
}
