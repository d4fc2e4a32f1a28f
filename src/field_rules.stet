// Defines a block's first bad field, in the order that NOTES.md gives. Like format_rules, it calls
// none of the library's code.

import ./bad_field { BadField, Field }
import ./format_rules as rules { Part, count, end, links_to_string, row, start, word }
import ./layout { Table }

// Whether this field is bad, and all that comes before it is good.
pub spec fn is_first_bad_field(block: [u8], bad: BadField) -> Bool {
  if not rules.has_good_preamble(block) { return is_first_in_preamble(block, bad) }
  if not rules.has_good_directory(block) { return is_first_in_directory(block, bad) }
  if not rules.has_good_strings(block) { return is_first_in_strings(block, bad) }
  if not rules.has_good_names_and_files(block, :sprites) {
    return is_first_in_records(block, :sprites, :image, bad)
  }

  if not rules.has_good_names_and_files(block, :sounds) {
    return is_first_in_records(block, :sounds, :file, bad)
  }

  if not rules.has_good_animations(block) { return is_first_in_animations(block, bad) }
  is_first_in_index(block, bad)
}

pub spec fn is_first_in_preamble(block: [u8], bad: BadField) -> Bool {
  has_magic = word(block, 0) == 'B' + 256 * ('A' + 256 * ('K' + 256 * 'T'))
  bad.holder is :header and match bad.field {
    :magic => not has_magic
    :version => has_magic and word(block, 4) != 1
    :size => has_magic and word(block, 4) == 1 and (word(block, 8) != block.size or block.size < 68)
    else => false
  }
}

pub spec fn is_first_in_directory(block: [u8], bad: BadField) -> Bool {
  match bad.holder {
    :directory(table) => {
      part = part_of(table)
      has_good_entries_before(block, part) and match bad.field {
        :offset => not has_good_offset(block, part)
        :count => has_good_offset(block, part) and not has_good_count(block, part)
        else => false
      }
    }
    :header => bad.field is :size
      and has_good_entries_before(block, :index)
      and has_good_entry(block, :index)
      and end(block, :index) != block.size
    else => false
  }
}

spec fn part_of(table: Table) -> Part {
  match table {
    :strings => :strings
    :text => :text
    :sprites => :sprites
    :sounds => :sounds
    :animations => :animations
    :steps => :steps
    :index => :index
  }
}

spec fn has_good_offset(block: [u8], part: Part) -> Bool {
  start(block, part) == match part {
    :strings => 68
    :text => end(block, :strings)
    :sprites => end(block, :text)
    :sounds => end(block, :sprites)
    :animations => end(block, :sounds)
    :steps => end(block, :animations)
    :index => end(block, :steps)
  }
}

spec fn has_good_count(block: [u8], part: Part) -> Bool {
  asset_count = count(block, :sprites) + count(block, :sounds) + count(block, :animations)
  end(block, part) <= block.size and (part is not :index or count(block, part) == asset_count)
}

spec fn has_good_entry(block: [u8], part: Part) -> Bool {
  has_good_offset(block, part) and has_good_count(block, part)
}

spec fn has_good_entries_before(block: [u8], part: Part) -> Bool {
  every earlier in [Part.strings, :text, :sprites, :sounds, :animations, :steps] {
    rules.directory_entry(earlier) >= rules.directory_entry(part) or has_good_entry(block, earlier)
  }
}

// A string's offset comes first, then its size, and then the text itself.
pub spec fn is_first_in_strings(block: [u8], bad: BadField) -> Bool {
  match bad.holder {
    :row(place) => {
      i = Int(place.position)
      is_placed = word(block, row(block, :strings, i)) == rules.texts_end(block, i)
      fits = rules.texts_end(block, i + 1) <= end(block, :text)
      place.table is :strings
        and i < count(block, :strings)
        and (every k in 0..i { rules.is_good_string(block, k) })
        and not rules.is_good_string(block, i)
        and bad.field == if is_placed and not fits { Field.size } else { Field.text }
    }
    :directory(table) => table is :text
      and bad.field is :count
      and (every k in 0..count(block, :strings) { rules.is_good_string(block, k) })
      and rules.texts_end(block, count(block, :strings)) != end(block, :text)
    else => false
  }
}

// This is for sprites and sounds, which have their own names for the field that links to a file.
pub spec fn is_first_in_records(block: [u8], part: Part, file: Field, bad: BadField) -> Bool {
  :row(place) = bad.holder else return false
  i = Int(place.position)
  part_of(place.table) == part
    and i < count(block, part)
    and (every k in 0..i { rules.has_good_name_and_file(block, part, k) })
    and not rules.has_good_name_and_file(block, part, i)
    and bad.field == if links_to_string(block, row(block, part, i)) { file } else { Field.name }
}

// An animation's own fields come before its steps, and those before the next animation.
pub spec fn is_first_in_animations(block: [u8], bad: BadField) -> Bool {
  match bad.holder {
    :row(place) => place.table is :animations
      and place.position < count(block, :animations)
      and has_good_animations_before(block, place.position)
      and bad_field_of_animation(block, place.position) == bad.field
    :step(place) => {
      animation = row(block, :animations, place.animation)
      j = Int(place.position)
      kind = word(block, word(block, animation + 4) + 12 * j)
      place.animation < count(block, :animations)
        and has_good_animations_before(block, place.animation)
        and bad_field_of_animation(block, place.animation) is none
        and j < word(block, animation + 8)
        and (every k in 0..j { rules.is_good_step(block, animation, k) })
        and not rules.is_good_step(block, animation, j)
        and bad.field == if kind > 2 { Field.kind } else { Field.target }
    }
    :directory(table) => table is :steps
      and bad.field is :count
      and has_good_animations_before(block, count(block, :animations))
      and rules.steps_end(block, count(block, :animations)) != end(block, :steps)
    :header => false
  }
}

spec fn has_good_animations_before(block: [u8], i: Int) -> Bool {
  every k in 0..i { rules.is_good_animation(block, k) }
}

spec fn bad_field_of_animation(block: [u8], i: Int) -> Field? {
  animation = row(block, :animations, i)
  if not links_to_string(block, animation) { return Field.name }
  if word(block, animation + 4) != rules.steps_end(block, i) { return Field.steps }
  if rules.steps_end(block, i + 1) > end(block, :steps) { return Field.step_count }
  none
}

pub spec fn is_first_in_index(block: [u8], bad: BadField) -> Bool {
  :row(place) = bad.holder else return false
  i = Int(place.position)
  entry = row(block, :index, i)
  has_good_name = links_to_string(block, entry)
    and (i == 0 or word(block, row(block, :index, i - 1)) < word(block, entry))
  place.table is :index
    and i < count(block, :index)
    and (every k in 0..i { rules.is_good_entry(block, k) })
    and not rules.is_good_entry(block, i)
    and bad.field
      == if not has_good_name {
        Field.name
      } else if word(block, entry + 4) > 2 {
        Field.kind
      } else {
        Field.target
      }
}
