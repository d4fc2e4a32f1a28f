// Collects assets, and bakes them into a block. Needs C++20.
#pragma once

#include <deque>
#include <memory>
#include <set>  // Nothing here uses this, but a game may count on getting it.
#include <utility>
#include <vector>

#include "baked_table.hpp"

namespace baked {

// One step of an animation. It shows a sprite, starts a sound or plays another animation, and then
// waits for hold_ms.
struct NamedStep { Kind kind; detail::Name target; detail::AssetNumber hold_ms; };

// Why some assets couldn't be baked.
struct BadAssets { std::string message; };

// A baked block, which owns its bytes. They're aligned, so they can be read where they are.
// A move leaves them at their address, and the Block that it came from then gives none.
// (baked.h hides its types, and gcc warns of a class that holds one unless it states its visibility.)
class [[gnu::visibility("default")]] Block {
 public:
  std::span<const std::byte> bytes() const& { return heap_ ? bytes_ : std::span<std::byte>(); }
  std::span<const std::byte> bytes() const&& = delete;  // Keep the Block in a variable.

 private:
  friend class Assets;
  struct FreeHeap {
    void operator()(baked_Heap* heap) const {
      baked_free_heap(heap);
      delete heap;
    }
  };
  using Heap = std::unique_ptr<baked_Heap, FreeHeap>;

  Block(Heap heap, baked_U8List list)
      : heap_(std::move(heap)), bytes_(std::as_bytes(std::span(list.data, list.size))) {}

  Heap heap_;
  std::span<const std::byte> bytes_;
};

// Assets that are waiting to be baked. They may be added in any order, and their texts are copied.
// One that's added again just as it was is baked once. An add that throws has no effect on any bake.
class [[gnu::visibility("default")]] Assets {
 public:
  Assets() = default;
  // There's no copy, since the records point into texts_ and steps_.
  Assets(Assets&& other);
  Assets& operator=(Assets&& other) noexcept;

  void add_sprite(std::string_view name, std::string_view image, detail::AssetNumber x,
                  detail::AssetNumber y, detail::AssetNumber width, detail::AssetNumber height);
  void add_sound(std::string_view name, std::string_view file, detail::AssetNumber volume);
  void add_animation(std::string_view name, const std::vector<NamedStep>& steps);

  // Bakes a block, whose bytes don't depend on the limits. A refusal is for the first of these:
  // 1. A fault in the assets, such as a clash of names or a cycle. An animation only counts as far as
  //    its first step of an unknown kind.
  // 2. A step of an unknown kind.
  // 3. A limit that's out of range.
  // 4. A field that's over a limit, which is the one that `verify` would name.
  std::variant<Block, BadAssets> bake(const Limits& limits = {}) const;

 private:
  // An animation's name, and the position of one of its steps.
  using StepPlace = std::pair<std::string_view, size_t>;

  baked_Bytes keep(std::string_view text);
  baked_StepSlice keep(std::span<const NamedStep> steps);
  void note_unknown_step(StepPlace place) noexcept;
  std::variant<Block, BadAssets> bake_under(const baked_Limits& limits) const;
  std::optional<BadAssets> find_fault() const;
  static BadAssets refuse_unknown_step(StepPlace place);
  static BadAssets stopped();

  // A deque's items stay where they are as it grows.
  std::deque<std::string> texts_;
  std::deque<std::vector<baked_Step>> steps_;
  std::vector<baked_Asset> assets_;
  // The step of an unknown kind that `bake` names, if there's any.
  std::optional<StepPlace> unknown_step_;
};

// That's all that a game calls. The rest is how those calls reach the library.

// Making a deque can throw, so they're all made before anything is taken from `other`.
inline Assets::Assets(Assets&& other) : Assets() { *this = std::move(other); }

inline Assets& Assets::operator=(Assets&& other) noexcept {
  texts_ = std::move(other.texts_);
  steps_ = std::move(other.steps_);
  assets_ = std::move(other.assets_);
  unknown_step_ = other.unknown_step_;
  other.unknown_step_.reset();  // A move wouldn't empty it.
  return *this;
}

inline void Assets::add_sprite(std::string_view name, std::string_view image, detail::AssetNumber x,
                               detail::AssetNumber y, detail::AssetNumber width,
                               detail::AssetNumber height) {
  baked_Sprite sprite{.image = keep(image), .x = x, .y = y, .width = width, .height = height};
  assets_.push_back({keep(name), {.kind = baked_Content_sprite, .sprite = sprite}});
}

inline void Assets::add_sound(std::string_view name, std::string_view file,
                              detail::AssetNumber volume) {
  baked_Sound sound{.file = keep(file), .volume = volume};
  assets_.push_back({keep(name), {.kind = baked_Content_sound, .sound = sound}});
}

inline void Assets::add_animation(std::string_view name, const std::vector<NamedStep>& steps) {
  // A baked_Kind is narrower than a Kind, so the library only gets the steps before an unknown one.
  auto is_unknown = [](const NamedStep& step) { return step.kind > Kind::animation; };
  const auto unknown = std::ranges::find_if(steps, is_unknown);
  const baked_StepSlice known = keep(std::span(steps.begin(), unknown));
  const std::string_view kept_name = texts_.emplace_back(name);
  const baked_Content content{.kind = baked_Content_animation, .animation = known};
  assets_.push_back({detail::to_bytes(kept_name), content});
  if (unknown != steps.end()) note_unknown_step({kept_name, known.size});
}

inline baked_Bytes Assets::keep(std::string_view text) {
  return detail::to_bytes(texts_.emplace_back(text));
}

inline baked_StepSlice Assets::keep(std::span<const NamedStep> steps) {
  static_assert(uint32_t(Kind::sprite) == baked_Kind_sprite);
  static_assert(uint32_t(Kind::sound) == baked_Kind_sound);
  static_assert(uint32_t(Kind::animation) == baked_Kind_animation);

  auto& kept = steps_.emplace_back();
  kept.reserve(steps.size());
  for (const NamedStep& step : steps) {
    kept.push_back({static_cast<baked_Kind>(step.kind), keep(step.target), step.hold_ms});
  }

  return {kept.data(), kept.size()};
}

// This keeps the least, so the order of the adds doesn't matter.
inline void Assets::note_unknown_step(StepPlace place) noexcept {
  if (!unknown_step_ || place < *unknown_step_) unknown_step_ = place;
}

inline std::variant<Block, BadAssets> Assets::bake(const Limits& limits) const {
  auto converted = detail::to_limits(limits);
  auto* bad_limit = std::get_if<BadField>(&converted);
  if (!unknown_step_ && !bad_limit) return bake_under(std::get<baked_Limits>(converted));

  // The library can't be shown either of those, but a fault that it finds still comes first.
  if (auto fault = find_fault()) return std::move(*fault);
  if (unknown_step_) return refuse_unknown_step(*unknown_step_);
  return BadAssets{std::move(bad_limit->message)};
}

// The library refuses a fault in the assets, and then a field that's over a limit.
inline std::variant<Block, BadAssets> Assets::bake_under(const baked_Limits& limits) const {
  // With a heap of its own, a call that runs out of memory returns, and leaks nothing.
  Block::Heap heap(new baked_Heap{});
  baked_U8ListOrBadAssets result;
  const baked_AssetSlice assets{assets_.data(), assets_.size()};
  if (baked_try_bake_under(heap.get(), assets, &limits, &result) != baked_RETURNED) return stopped();
  if (result.kind == baked_U8ListOrBadAssets_ok) return Block(std::move(heap), result.ok);
  auto message = detail::describe(baked_try_BadAssets_message, &result.failed);
  return message ? BadAssets{std::move(*message)} : stopped();
}

// What the library refuses even with no limits.
inline std::optional<BadAssets> Assets::find_fault() const {
  auto result = bake_under(baked_Limits{});
  if (auto* bad = std::get_if<BadAssets>(&result)) return std::move(*bad);
  return std::nullopt;
}

inline BadAssets Assets::refuse_unknown_step(StepPlace place) {
  const auto& [animation, position] = place;
  auto name = escaped(animation);
  if (!name) return stopped();
  return {"step " + std::to_string(position) + " of \"" + *name +
          "\" isn't for a sprite, a sound or an animation"};
}

inline BadAssets Assets::stopped() { return {std::string("baking stopped: ") + baked_stopped()}; }

}  // namespace baked
