// Verifies a block, and then reads it in place. FORMAT.md describes the records. Needs C++20.
#pragma once

#include <algorithm>
#include <bit>
#include <cstddef>
#include <cstdint>
#include <memory>
#include <optional>
#include <ranges>
#include <span>
#include <string>
#include <string_view>
#include <type_traits>
#include <utility>
#include <variant>

#include "baked.h"
#include "baked_arguments.hpp"

namespace baked {

static_assert(std::endian::native == std::endian::little, "a block's numbers are little-endian");

enum class Kind : uint32_t { sprite, sound, animation };

// The offset of a T in its block. Pass it to the Table that it came from.
template <class T> struct Offset { uint32_t bytes; };

// These lie over memory that was filled as some other type, which is what may_alias allows.
struct [[gnu::may_alias]] String { Offset<char> text; uint32_t size; };

struct [[gnu::may_alias]] Sprite {
  static constexpr Kind kind = Kind::sprite;
  Offset<String> name, image;
  uint32_t x, y, width, height;
};

struct [[gnu::may_alias]] Sound {
  static constexpr Kind kind = Kind::sound;
  Offset<String> name, file;
  uint32_t volume;
};

struct [[gnu::may_alias]] Step { Kind kind; uint32_t target, hold_ms; };

struct [[gnu::may_alias]] Animation {
  static constexpr Kind kind = Kind::animation;
  Offset<String> name;
  Offset<Step> steps;
  uint32_t step_count;
};

struct [[gnu::may_alias]] IndexEntry { Offset<String> name; Kind kind; uint32_t target; };

template <class T> struct Extent { Offset<T> offset; uint32_t count; };

struct [[gnu::may_alias]] Header {
  uint32_t magic, version, size;
  Extent<String> strings;
  Extent<uint32_t> text;
  Extent<Sprite> sprites;
  Extent<Sound> sounds;
  Extent<Animation> animations;
  Extent<Step> steps;
  Extent<IndexEntry> index;
};

static_assert(sizeof(Header) == 68 && sizeof(String) == 8 && sizeof(Sprite) == 24);
static_assert(sizeof(Sound) == 12 && sizeof(Animation) == 12 && sizeof(Step) == 12);
static_assert(sizeof(IndexEntry) == 12);

// Why a block was refused. The path is like "animations[2].steps[0].target", and the message begins
// with it.
struct BadField { std::string path, message; };

// What a game asks of a block beyond its form. A limit that's left out allows anything, and a value
// that equals its limit passes. Each takes any integer, and is refused when it's used if that isn't
// from 0 to 4,294,967,295. README.md defines each.
struct Limits {
  // These bound a sprite's x + width, and its y + height.
  std::optional<detail::LimitNumber> width{}, height{};
  std::optional<detail::LimitNumber> volume{};
  // These bound one playing of an animation, with all that it plays. A duration is in milliseconds.
  std::optional<detail::LimitNumber> depth{}, steps{}, duration{};
  bool plain_files = false;
};

// An approved block, which only `verify` can make. It borrows the bytes, so keep those alive and
// unchanged for as long as it's used. It may be given any record, and only follows an offset that
// leads to one of its own records of the right kind.
class Table {
 public:
  std::span<const Sprite> sprites() const { return rows(header().sprites); }
  std::span<const Sound> sounds() const { return rows(header().sounds); }
  // Each animation comes after all those that it plays.
  std::span<const Animation> animations() const { return rows(header().animations); }
  std::span<const IndexEntry> index() const { return rows(header().index); }

  // There are none unless they're all steps of this table.
  std::span<const Step> steps(const Animation& animation) const {
    if (!holds(header().steps, animation.steps.bytes, animation.step_count)) return {};
    return {at(animation.steps), animation.step_count};
  }

  // A zero byte follows the text, so its data() is also a C string. It's empty if this table has no
  // such string.
  std::string_view text(Offset<String> string) const {
    if (!holds(header().strings, string.bytes)) return "";
    return {at(at(string)->text), at(string)->size};
  }

  // What a Step or an IndexEntry leads to, or null if that isn't a T of this table.
  template <class T, class Link> const T* target(const Link& link) const {
    if (link.kind != T::kind || !holds_asset(T::kind, link.target)) return nullptr;
    return at(Offset<T>{link.target});
  }

  // The Sprite, Sound or Animation that has this name, or null.
  template <class T> const T* find(std::string_view name) const {
    auto entries = index();
    auto entry = std::partition_point(entries.begin(), entries.end(),
                                      [&](const IndexEntry& e) { return text(e.name) < name; });
    return entry != entries.end() && text(entry->name) == name ? target<T>(*entry) : nullptr;
  }

 private:
  friend std::variant<Table, BadField> verify(std::span<const std::byte>);
  friend std::variant<Table, BadField> verify(std::span<const std::byte>, const Limits&);
  explicit Table(const std::byte* base) : base_(base) {}

  template <class T> const T* at(Offset<T> offset) const {
    return reinterpret_cast<const T*>(base_ + offset.bytes);
  }
  template <class T> std::span<const T> rows(Extent<T> extent) const {
    return {at(extent.offset), extent.count};
  }
  const Header& header() const { return *at(Offset<Header>{0}); }

  // Whether `count` whole records of this extent start at the offset.
  template <class T> static bool holds(Extent<T> extent, uint32_t offset, uint32_t count = 1) {
    if (offset < extent.offset.bytes) return false;
    const uint64_t skipped = offset - extent.offset.bytes;
    return skipped % sizeof(T) == 0 && skipped / sizeof(T) + count <= extent.count;
  }
  bool holds_asset(Kind kind, uint32_t offset) const {
    if (kind == Kind::sprite) return holds(header().sprites, offset);
    if (kind == Kind::sound) return holds(header().sounds, offset);
    return holds(header().animations, offset);
  }

  const std::byte* base_;
};

// Approves a block, or names its first bad field. The bytes have to be at a multiple of 4, as any
// from `new` or malloc are. Read a player's file into memory of your own, and don't map it, or they
// could change it after it's approved.
inline std::variant<Table, BadField> verify(std::span<const std::byte> block);

// Judges the whole block's form in the same way, and then names the first limit that's out of range,
// or else the first field that breaks one. This may take memory, though no more than the block's size.
inline std::variant<Table, BadField> verify(std::span<const std::byte> block, const Limits& limits);

// A Table of a temporary's bytes would read freed memory.
template <detail::TemporaryOwner T>
void verify(T&&, const Limits& = {}) = delete;                             // Keep the bytes in a variable.
void verify(detail::TemporaryOwnerInBraces, const Limits& = {}) = delete;  // Keep the bytes in a variable.

// Writes a name or a file as bake's messages do, so that it's valid UTF-8 with no control character.
// Gives nothing if the library runs out of memory.
inline std::optional<std::string> escaped(std::string_view text);

// That's all that a game calls. The rest is how those calls reach the library.

namespace detail {
inline baked_Bytes to_bytes(std::span<const std::byte> bytes) {
  return {reinterpret_cast<const uint8_t*>(bytes.data()), bytes.size()};
}

inline baked_Bytes to_bytes(std::string_view text) { return to_bytes(std::as_bytes(std::span(text))); }

// Puts a value into words with one of the baked_try_ functions, or gives nothing if the library
// runs out of memory. Their plain forms would abort the game.
std::optional<std::string> describe(auto try_text, auto value) {
  baked_Heap heap{};
  auto free_heap = [](baked_Heap* used) { baked_free_heap(used); };
  std::unique_ptr<baked_Heap, decltype(free_heap)> cleanup(&heap);
  baked_Text text;
  if (try_text(&heap, value, &text) != baked_RETURNED) return std::nullopt;
  return std::string(text.data, text.size);
}

BadField describe_field(auto try_path, auto try_message, auto field) {
  auto path = describe(try_path, field), message = describe(try_message, field);
  if (!path || !message) return {"memory", "memory ran out while naming the bad field"};
  return {std::move(*path), std::move(*message)};
}

// The library can't see addresses, so this one check is made here.
inline std::optional<BadField> check_address(std::span<const std::byte> block) {
  if (reinterpret_cast<uintptr_t>(block.data()) % alignof(Header) == 0) return std::nullopt;
  return BadField{"address", "address of the block isn't a multiple of 4"};
}

// Gives the limits as the library takes them, or else names the first that's out of range.
inline std::variant<baked_Limits, BadField> to_limits(const Limits& limits) {
  const char* first_bad = nullptr;
  auto convert = [&](const char* name, const std::optional<LimitNumber>& most) {
    const int64_t number = most.value_or(0);
    if (!first_bad && !std::in_range<uint32_t>(number)) first_bad = name;
    return baked_U32OrNone{most.has_value(), static_cast<uint32_t>(number)};
  };

  // What's in braces is worked out in order.
  const baked_Limits given{.width = convert("width", limits.width),
                           .height = convert("height", limits.height),
                           .volume = convert("volume", limits.volume),
                           .depth = convert("depth", limits.depth),
                           .steps = convert("steps", limits.steps),
                           .duration = convert("duration", limits.duration),
                           .plain_files = limits.plain_files};
  if (!first_bad) return given;
  const std::string path = std::string("limits.") + first_bad;
  return BadField{path, path + " isn't from 0 to 4294967295"};
}
}  // namespace detail

inline std::variant<Table, BadField> verify(std::span<const std::byte> block) {
  if (auto bad = detail::check_address(block)) return std::move(*bad);
  auto verdict = baked_verify(detail::to_bytes(block));
  if (verdict.kind == baked_NothingOrBadField_ok) return Table(block.data());
  return detail::describe_field(baked_try_BadField_path, baked_try_BadField_message, &verdict.failed);
}

inline std::variant<Table, BadField> verify(std::span<const std::byte> block, const Limits& limits) {
  if (auto bad = detail::check_address(block)) return std::move(*bad);
  auto converted = detail::to_limits(limits);
  if (auto* bad = std::get_if<BadField>(&converted)) {
    auto form = verify(block);
    if (std::holds_alternative<BadField>(form)) return form;
    return std::move(*bad);
  }

  // A heap would take a kilobyte even for a smaller block. This call leaks nothing without one, since
  // it holds no other memory when it asks for some.
  const baked_Bytes bytes = detail::to_bytes(block);
  const baked_Limits& given = std::get<baked_Limits>(converted);
  baked_NothingOrBadFieldOrBreach verdict;
  if (baked_try_verify_under(nullptr, bytes, &given, &verdict) != baked_RETURNED) {
    return BadField{"memory", "memory ran out while judging the limits"};
  }

  if (verdict.kind == baked_NothingOrBadFieldOrBreach_ok) return Table(block.data());
  const baked_BadFieldOrBreach& bad = verdict.failed;
  if (bad.kind == baked_BadFieldOrBreach_Breach) {
    return detail::describe_field(baked_try_Breach_path, baked_try_Breach_message, &bad.Breach);
  }

  return detail::describe_field(baked_try_BadField_path, baked_try_BadField_message, &bad.BadField);
}

inline std::optional<std::string> escaped(std::string_view text) {
  return detail::describe(baked_try_escaped, detail::to_bytes(text));
}

}  // namespace baked
