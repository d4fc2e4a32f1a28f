// Says which field of a block is bad, and why. These are plain values, so a refusal needs no
// memory.

import ./layout { Table }

// A record's place in its table, or a step's place in its animation, counted from 0.
pub data Row { table: Table, position: Size }
pub data StepRow { animation: Size, position: Size }

// What holds a field. `directory` is the header's offset and count for one table.
pub type Holder = header | directory(Table) | row(Row) | step(StepRow)

pub fn Holder.of_row(table: Table, position: Size) -> Holder { :row(Row { table, position }) }

pub fn Holder.of_step(animation: Size, position: Size) -> Holder {
  :step(StepRow { animation, position })
}

pub type Field =
  | magic
  | version
  | size
  | offset
  | count
  | text
  | name
  | image
  | file
  | steps
  | step_count
  | kind
  | target
  | width
  | height
  | volume
  | hold_ms

pub table Problem | explanation: Str {
  truncated       | "is cut off by the end of the block"
  wrong_magic     | "doesn't mark this as a block of assets"
  unknown_version | "is a version that this library doesn't know"
  wrong_size      | "isn't the size of the block"
  misplaced       | "doesn't point to the end of what comes before"
  overrun         | "reaches past the space that there is"
  left_over       | "includes space that nothing uses"
  bad_text        | "isn't UTF-8, or has a zero byte"
  unterminated    | "isn't followed by zeros"
  out_of_order    | "doesn't sort after the one before it"
  misaligned      | "isn't a multiple of 4"
  outside_block   | "points outside the block"
  wrong_target    | "doesn't point to a record of the right kind"
  unknown_kind    | "isn't a kind of asset"
  not_earlier     | "plays its own animation or a later one, which could contain it"
  wrong_name      | "points to an asset that has another name"
  wrong_count     | "isn't the number of assets"
}

pub data BadField { holder: Holder, field: Field, problem: Problem }

pub fn BadField.new(holder: Holder, field: Field, problem: Problem) -> BadField {
  BadField { holder, field, problem }
}

pub fn Holder.path_to(self, field: Field) -> Text {
  holder = match self {
    :header => "header"
    :directory(table) => "header.{table.name}"
    :row(row) => "{row.table.name}[{row.position}]"
    :step(step) => "animations[{step.animation}].steps[{step.position}]"
  }

  "{holder}.{field.name}"
}

// The way to the field, such as "animations[2].steps[0].target".
export fn BadField.path(self) -> Text { @holder.path_to(@field) }

// The path, and what's wrong there.
export fn BadField.message(self) -> Text { "{@path()} {@problem.explanation}" }

BadField is Shown {
  fn text(self) -> Text { @message() }
}
