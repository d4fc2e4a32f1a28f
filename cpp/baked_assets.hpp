// Collects assets, and bakes them into a block. Needs C++20.
#pragma once

#include <concepts>
#include <deque>
#include <memory>
#include <set>
#include <utility>
#include <vector>

#include "baked_table.hpp"

namespace baked {

static_assert(uint32_t(Kind::sprite) == baked_Kind_sprite);
static_assert(uint32_t(Kind::sound) == baked_Kind_sound);
static_assert(uint32_t(Kind::animation) == baked_Kind_animation);

namespace detail {
// A step's own copy of an asset's name. Unlike a plain string, it takes a view with no cast.
struct Name : std::string {
  using std::string::string;
  template <std::convertible_to<std::string_view> T> Name(const T& text) : std::string(text) {}
};

// A number of an asset or a step. It's converted as a uint32_t would be, but only from a whole one.
class Number {
 public:
  Number() = default;
  constexpr Number(uint32_t number) : number_(number) {}
  // C++ won't chain a class's own conversion with the one above.
  template <Whole T> requires std::is_class_v<T>
  constexpr Number(const T& number) : number_(number) {}
  template <std::convertible_to<uint32_t> T> requires(!Whole<T>)
  Number(const T&) = delete;  // Round it first.
  constexpr operator uint32_t() const { return number_; }

  template <Whole T> Number& operator+=(T other) { return *this = number_ + other; }
  template <Whole T> Number& operator-=(T other) { return *this = number_ - other; }
  template <Whole T> Number& operator*=(T other) { return *this = number_ * other; }
  template <Whole T> Number& operator/=(T other) { return *this = number_ / other; }

 private:
  uint32_t number_ = 0;
};
}  // namespace detail

// One step of an animation. It shows a sprite, starts a sound or plays another animation, and then
// waits for hold_ms.
struct NamedStep { Kind kind; detail::Name target; detail::Number hold_ms; };

// Why some assets couldn't be baked.
struct BadAssets { std::string message; };

namespace detail {
struct FreeHeap {
  void operator()(baked_Heap* heap) const {
    baked_free_heap(heap);
    delete heap;
  }
};
using Heap = std::unique_ptr<baked_Heap, FreeHeap>;
}  // namespace detail

// A baked block, which owns its bytes. They're aligned, so they can be read where they are.
// A move leaves them at their address, and the Block that it came from then gives none.
// (baked.h hides its types, and gcc warns of a class that holds one unless it states its visibility.)
class [[gnu::visibility("default")]] Block {
 public:
  std::span<const std::byte> bytes() const& { return heap_ ? bytes_ : std::span<std::byte>(); }
  std::span<const std::byte> bytes() const&& = delete;  // Keep the Block in a variable.

 private:
  friend class Assets;
  Block(detail::Heap heap, baked_U8List list)
      : heap_(std::move(heap)), bytes_(std::as_bytes(std::span(list.data, list.size))) {}

  detail::Heap heap_;
  std::span<const std::byte> bytes_;
};

// Assets that are waiting to be baked. They may be added in any order, and their texts are copied.
// One that's added again just as it was is baked once. An add that throws has no effect on any bake.
class [[gnu::visibility("default")]] Assets {
 public:
  Assets() = default;
  // There's no copy, since the records point into texts_ and steps_.
  // Making a deque can throw, so they're all made before anything is taken from `other`.
  Assets(Assets&& other) : Assets() { *this = std::move(other); }
  Assets& operator=(Assets&&) = default;

  void add_sprite(std::string_view name, std::string_view image, detail::Number x, detail::Number y,
                  detail::Number width, detail::Number height) {
    baked_Sprite sprite{.image = keep(image), .x = x, .y = y, .width = width, .height = height};
    assets_.push_back({keep(name), {.kind = baked_Content_sprite, .sprite = sprite}});
  }

  void add_sound(std::string_view name, std::string_view file, detail::Number volume) {
    baked_Sound sound{.file = keep(file), .volume = volume};
    assets_.push_back({keep(name), {.kind = baked_Content_sound, .sound = sound}});
  }

  void add_animation(std::string_view name, const std::vector<NamedStep>& steps) {
    decltype(steps_of_unknown_kind_) unknown;
    auto& kept = steps_.emplace_back();
    for (const NamedStep& step : steps) {
      // A baked_Kind is narrower than a Kind, so the library can't be shown this step.
      if (step.kind > Kind::animation) {
        unknown.emplace(name, kept.size());
        break;
      }

      kept.push_back({static_cast<baked_Kind>(step.kind), keep(step.target), step.hold_ms});
    }

    baked_StepSlice slice{kept.data(), kept.size()};
    assets_.push_back({keep(name), {.kind = baked_Content_animation, .animation = slice}});
    steps_of_unknown_kind_.merge(unknown);  // This can't throw, so it comes after all that can.
  }

  // Refuses assets whose block `verify` would refuse under these limits. They don't change its bytes.
  std::variant<Block, BadAssets> bake(const Limits& limits = {}) const {
    // With a heap of its own, a call that runs out of memory returns, and leaks nothing.
    detail::Heap heap(new baked_Heap{});
    baked_U8ListOrBadAssets result;

    // A step of an unknown kind and a limit that's out of range are refused below. They come ahead of
    // any field that's over a limit, so the library is then given no limits.
    auto bad_limit = detail::check_ranges(limits);
    const bool is_refused_below = !steps_of_unknown_kind_.empty() || bad_limit;
    const baked_Limits given = detail::for_library(is_refused_below ? Limits{} : limits);
    const baked_AssetSlice assets{assets_.data(), assets_.size()};
    if (baked_try_bake_under(heap.get(), assets, &given, &result) != baked_RETURNED) return stopped();

    if (result.kind != baked_U8ListOrBadAssets_ok) {
      auto message = detail::describe(baked_try_BadAssets_message, &result.failed);
      return message ? BadAssets{std::move(*message)} : stopped();
    }

    if (!steps_of_unknown_kind_.empty()) {
      const auto& [animation, step] = *steps_of_unknown_kind_.begin();
      auto name = escaped(animation);
      if (!name) return stopped();
      return BadAssets{"step " + std::to_string(step) + " of \"" + *name +
                       "\" isn't for a sprite, a sound or an animation"};
    }

    if (bad_limit) return BadAssets{std::move(bad_limit->message)};
    return Block(std::move(heap), result.ok);
  }

 private:
  static BadAssets stopped() { return {std::string("baking stopped: ") + baked_stopped()}; }

  baked_Bytes keep(std::string_view text) {
    const std::string& kept = texts_.emplace_back(text);
    return {reinterpret_cast<const uint8_t*>(kept.data()), kept.size()};
  }

  // A deque's items stay where they are as it grows.
  std::deque<std::string> texts_;
  std::deque<std::vector<baked_Step>> steps_;
  std::vector<baked_Asset> assets_;
  // Each is an animation's name and a step's position. They're sorted, so the one that's reported
  // doesn't depend on the order in which the assets were added.
  std::set<std::pair<std::string, size_t>> steps_of_unknown_kind_;
};

}  // namespace baked
