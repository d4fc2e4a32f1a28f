// What a game may ask of a block beyond its form, and how a field falls short of that.

import ./bad_field { Field, Holder }

// A limit that's left out allows anything. A value that equals its limit passes.
pub data Limits {
  // These bound a sprite's x + width, and its y + height.
  width: u32? = none,
  height: u32? = none,
  volume: u32? = none,
}

pub type Limit = width | height | volume

// A limit, and the number that it was given.
pub data Bound { limit: Limit, most: u32 }

pub type Reason = over(Bound)

pub fn Reason.explanation(self) -> Text {
  match self {
    :over(bound) => "goes over the {bound.limit.name} limit of {bound.most}"
  }
}

// A field that breaks a limit, in a block of good form.
pub data Breach { holder: Holder, field: Field, reason: Reason }

// The way to the field, such as "sprites[1].width".
export fn Breach.path(self) -> Text { @holder.path_to(@field) }

// The path, and the limit that's broken there.
export fn Breach.message(self) -> Text { "{@path()} {@reason.explanation()}" }

Breach is Shown {
  fn text(self) -> Text { @message() }
}
