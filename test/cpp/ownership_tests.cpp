// Who owns a block's bytes, and which owners `verify` takes.
#include <array>
#include <cstring>
#include <random>
#include <ranges>

#include "support.hpp"

// In these, a T& is a variable, and a plain T is a temporary or what std::move gives.
template <class T> constexpr bool is_taken = requires { verify(std::declval<T>()); };
template <class T> constexpr bool is_taken_in_braces = requires { verify({std::declval<T>()}); };
template <class T> constexpr bool is_taken_with_limits = requires { verify(std::declval<T>(), {}); };
template <class T> constexpr bool gives_bytes = requires { std::declval<T>().bytes(); };

// How many of the four ways to call verify compile: in braces or not, and with limits or not.
template <class T>
constexpr int ways_taken = is_taken<T> + is_taken_in_braces<T> + is_taken_with_limits<T> +
                           requires { verify({std::declval<T>()}, {}); };

template <class... T> constexpr bool all_taken = ((ways_taken<T> == 4) && ...);
template <class... T> constexpr bool none_taken = ((ways_taken<T> == 0) && ...);
template <class T> constexpr bool needs_a_name = all_taken<T&, const T&> && none_taken<T, const T>;
template <class T> constexpr bool is_always_taken = all_taken<T&, const T&, T, const T>;

// A game's own owners of bytes, which aren't containers.
struct ConvertsToSpan { Bytes owned; operator std::span<const std::byte>() const; };
struct ExtendsSpan : std::span<const std::byte> { Bytes owned; };

static_assert(needs_a_name<Bytes>);
static_assert(needs_a_name<std::array<std::byte, 140>>);
static_assert(needs_a_name<std::byte[140]>);
static_assert(needs_a_name<std::initializer_list<std::byte>>);
static_assert(needs_a_name<ConvertsToSpan>);
// Braces copy this one's span out of it, and a span doesn't say who owns its bytes.
static_assert(all_taken<ExtendsSpan&> && !is_taken<ExtendsSpan> && !is_taken<const ExtendsSpan>);
static_assert(!is_taken_with_limits<ExtendsSpan> && !is_taken_with_limits<const ExtendsSpan>);
static_assert(is_always_taken<std::span<const std::byte>>);
static_assert(is_always_taken<std::span<std::byte>>);
static_assert(is_always_taken<std::span<std::byte, 140>>);
static_assert(is_always_taken<std::ranges::subrange<Bytes::iterator>>);
static_assert(requires(Bytes kept) { verify({kept.data(), kept.size()}); });
static_assert(gives_bytes<Block&> && gives_bytes<const Block&>);
static_assert(!gives_bytes<Block> && !gives_bytes<const Block>);

static bool has_the_hero(const std::variant<Table, BadField>& verdict) {
  const Table& table = std::get<Table>(verdict);
  const Sprite* hero = table.find<Sprite>("hero");
  return hero && table.text(hero->image) == "sheet.png";
}

TEST(borrows_bytes_that_are_kept_in_a_variable) {
  Block block = std::get<Block>(just_the_hero().bake());
  Bytes loaded = baked_bytes(just_the_hero());
  std::vector<char> kept(loaded.size());
  std::memcpy(kept.data(), loaded.data(), loaded.size());
  for (const auto& verdict :
       {verify(block.bytes()), verify(loaded), verify(std::as_bytes(std::span(kept)))}) {
    CHECK(has_the_hero(verdict));
  }

  // Nothing is copied, so the last table ends where the caller's bytes do.
  auto index = std::as_bytes(std::get<Table>(verify(loaded)).index());
  CHECK(index.data() + index.size() == loaded.data() + loaded.size());
}

TEST(a_block_that_was_moved_from_gives_no_bytes) {
  Block a = std::get<Block>(just_the_hero().bake());
  const std::byte* address = a.bytes().data();
  auto earlier = verify(a.bytes());
  Block b = std::move(a);
  CHECK(a.bytes().empty() && std::get<BadField>(verify(a.bytes())).path == "header.magic");
  CHECK(b.bytes().size() == 140 && b.bytes().data() == address && has_the_hero(earlier));
}

TEST(a_block_that_was_assigned_from_gives_no_bytes) {
  Block a = std::get<Block>(just_the_hero().bake()), b = std::get<Block>(Assets().bake());
  CHECK(b.bytes().size() == 68);
  b = std::move(a);
  CHECK(a.bytes().empty() && b.bytes().size() == 140 && has_the_hero(verify(b.bytes())));
}

// Bakes, moves, swaps and drops a few Blocks, each sometimes with itself, and tracks what each should
// own. The address sanitizer reports any bytes that are freed early, or never.
TEST(each_block_gives_just_the_bytes_that_it_owns) {
  struct Owned { const std::byte* address = nullptr; Bytes bytes; };
  std::array<std::unique_ptr<Block>, 4> blocks;
  std::array<Owned, 4> owned;
  std::mt19937 random(1);
  for (uint32_t round = 0; round < 10'000; round++) {
    const size_t to = random() % 4, from = random() % 4, action = random() % 5;
    if (action == 0 || !blocks[from]) {
      Assets assets;
      assets.add_sound("s", std::string(random() % 40, 'f'), round);
      blocks[to] = std::make_unique<Block>(std::get<Block>(assets.bake()));
      owned[to] = {blocks[to]->bytes().data(), baked_bytes(assets)};
    } else if (action == 1 || !blocks[to]) {
      blocks[to] = std::make_unique<Block>(std::move(*blocks[from]));
      owned[to] = std::exchange(owned[from], {});
    } else if (action == 2) {
      *blocks[to] = std::move(*blocks[from]);
      owned[to] = std::exchange(owned[from], {});
    } else if (action == 3) {
      std::swap(*blocks[to], *blocks[from]);
      std::swap(owned[to], owned[from]);
    } else {
      blocks[to].reset();
    }

    for (size_t i = 0; i < blocks.size(); i++) {
      if (!blocks[i]) continue;
      CHECK(std::ranges::equal(blocks[i]->bytes(), owned[i].bytes));
      CHECK(blocks[i]->bytes().data() == owned[i].address);
    }
  }
}

TEST(a_block_outlives_its_assets_and_their_later_bakes) {
  auto assets = std::make_unique<Assets>(the_walk());
  const Block first = std::get<Block>(assets->bake());
  assets->add_sound("Step", "step.ogg", 80);
  CHECK(baked_bytes(*assets).size() == 432);
  assets.reset();
  CHECK(first.bytes().size() == 392 && std::ranges::equal(first.bytes(), baked_bytes(the_walk())));
}
