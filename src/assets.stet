// What goes into a block, and why it may not.
//
// Names and files are bytes and not Strs, so that a C++ caller's bad UTF-8 is refused with a reason
// and doesn't stop its process.

import ./bad_field { Field }
import ./escaping { escaped }
import ./layout { Kind }
import ./limits { Reason }
import ./message_rules { has_no_control, name_in }

// A rectangle of an image, in pixels.
pub data Sprite { image: [u8], x: u32, y: u32, width: u32, height: u32 }

pub data Sound { file: [u8], volume: u32 }

// One step of an animation. It shows a sprite, starts a sound or plays another animation, which it
// names as its target, and then waits for hold_ms.
pub data Step { kind: Kind, target: [u8], hold_ms: u32 }

pub type Content = sprite(Sprite) | sound(Sound) | animation([Step])

pub data Asset { name: [u8], content: Content }

pub fn Asset.kind(self) -> Kind {
  match @content {
    :sprite(_) => :sprite
    :sound(_) => :sound
    :animation(_) => :animation
  }
}

pub fn Asset.file(self) -> [u8]? {
  match @content {
    :sprite(sprite) => sprite.image
    :sound(sound) => sound.file
    :animation(_) => none
  }
}

pub fn Asset.steps(self) -> [Step] {
  if @content is :animation(steps) { steps } else { [] }
}

// Names one step of an animation. Steps are counted from 0.
pub data StepOf { animation: List<u8>, step: Size }

pub fn StepOf.new(animation: Asset, step: Size) -> StepOf {
  StepOf { animation: animation.name, step }
}

StepOf is Shown {
  fn text(self) -> Text { "step {@step} of \"{escaped(@animation)}\"" }
}

// A Breach as a table's author knows it, by the asset's name. `step` is given if the field is a
// step's.
pub data BreachOf { asset: List<u8>, step: Size?, field: Field, reason: Reason }

// Why some assets can't be baked. Each list is the name of the asset that's at fault, as it was
// given.
pub type BadAssets =
  | duplicate_name(List<u8>)
  | bad_name(List<u8>)
  | bad_file(List<u8>)
  | unknown_target(StepOf)
  | wrong_kind(StepOf)
  | contains_itself(StepOf)
  | too_large
  | breaks_limit(BreachOf)

BadAssets is Shown {
  fn text(self) -> Text { @message() }
}

// Says what's wrong, in a sentence.
export fn BadAssets.message(self) -> Text {
  claim has_no_control(result)

  // The name can be read back, so two different names never read the same.
  claim if @culprit() is some(name) { name_in(result) == name }

  sentence = match self {
    :duplicate_name(name) => "two assets are named \"{escaped(name)}\""
    :bad_name(name) => "the name \"{escaped(name)}\" isn't UTF-8, or has a zero byte"
    :bad_file(name) => "the file of \"{escaped(name)}\" isn't UTF-8, or has a zero byte"
    :unknown_target(step) => "{step} names an asset that doesn't exist"
    :wrong_kind(step) => "{step} names an asset of another kind"
    :contains_itself(step) => "{step} makes that animation contain itself"
    :too_large => "the block would take 4 GiB or more"
    :breaks_limit(breach) => {
      place = if breach.step is some(step) { "step {step}" } else { "the {breach.field.name}" }
      "{place} of \"{escaped(breach.asset)}\" {breach.reason.explanation()}"
    }
  }

  prove if @culprit() is some(name) { name_in(sentence) == name } by {
    if @culprit() is some(name) { escaping.name_is_found(sentence, escaped(name)) }
  }

  sentence
}

spec fn BadAssets.culprit(self) -> [u8]? {
  match self {
    :duplicate_name(name) | :bad_name(name) | :bad_file(name) => name
    :unknown_target(step) | :wrong_kind(step) | :contains_itself(step) => step.animation
    :too_large => none
    :breaks_limit(breach) => breach.asset
  }
}
