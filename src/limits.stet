// What a game may ask of a block beyond its form, and how a field falls short of that.

import ./bad_field { Field, Holder }
import ./limit_rules { has_part_before, is_barred, is_plain_file }

// A limit that's left out allows anything. A value that equals its limit passes.
pub data Limits {
  // These bound a sprite's x + width, and its y + height.
  width: u32? = none,
  height: u32? = none,
  volume: u32? = none,
  // These bound one playing of an animation, with all that it plays. An animation that plays no
  // other has a depth of 0, and a duration is in milliseconds.
  depth: u32? = none,
  steps: u32? = none,
  duration: u32? = none,
  // Whether each sprite's image and each sound's file has to be a plain file name.
  plain_files: Bool = false,
}

pub type Limit = width | height | volume | depth | steps | duration

// Whether this is one or more parts joined by slashes, where no part is empty, ends in a dot or a
// space, or has a backslash, a colon or a control character. It has to be UTF-8.
pub fn is_plain(file: [u8]) -> Bool {
  claim result == is_plain_file(file)

  var previous: u8 = '/'
  for byte in file {
    if byte is '\\' | ':' | 0..=0x1f | 0x7f { return false }
    if previous == 0xc2 and byte <= 0x9f { return false }  // This is U+0080 to U+009F.
    if byte == '/' and not can_end_a_part(previous) { return false }
    previous = byte
  }

  can_end_a_part(previous)
}

fn can_end_a_part(byte: u8) -> Bool { byte is not '/' | '.' | ' ' }

// A limit, and the number that it was given.
pub data Bound { limit: Limit, most: u32 }

pub type Reason = not_plain | over(Bound)

pub fn Reason.explanation(self) -> Text {
  match self {
    :not_plain => "isn't a plain file name"
    :over(bound) => "goes over the {bound.limit.name} limit of {bound.most}"
  }
}

// A field that breaks a limit, in a block of good form.
pub data Breach { holder: Holder, field: Field, reason: Reason }

// The way to the field, such as "sprites[1].width".
export fn Breach.path(self) -> Text { @holder.path_to(@field) }

// The path, and the limit that's broken there.
export fn Breach.message(self) -> Text { "{@path()} {@reason.explanation()}" }

Breach is Shown {
  fn text(self) -> Text { @message() }
}
