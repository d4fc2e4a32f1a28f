// Which types of number compile, and what becomes of an asset's numbers.
#include "support.hpp"

// No proof sees the headers, so this sends every bit of every number through them and back.
TEST(passes_every_field_unchanged) {
  for (int bit = 0; bit < 32; bit++) {
    auto number = [&](int field) { return std::rotl(1u, bit + field); };
    const std::string image(bit * 10, 'i'), file(bit * 3000, 'f');
    Assets added;
    added.add_sprite("p", image, number(0), number(1), number(2), number(3));
    added.add_sound("s", file, number(4));
    added.add_animation("inner", {});
    added.add_animation("a", {{Kind::sprite, "p", number(5)},
                              {Kind::sound, "s", number(6)},
                              {Kind::animation, "inner", number(7)}});

    const Bytes block = baked_bytes(Assets(std::move(added)));
    Table table = std::get<Table>(verify(block));
    const Sprite* sprite = table.find<Sprite>("p");
    CHECK(table.text(sprite->image) == image && sprite->x == number(0) && sprite->y == number(1));
    CHECK(sprite->width == number(2) && sprite->height == number(3));
    const Sound* sound = table.find<Sound>("s");
    CHECK(table.text(sound->file) == file && sound->volume == number(4));
    auto steps = table.steps(*table.find<Animation>("a"));
    CHECK(steps.size() == 3 && table.index().size() == 4);
    CHECK(table.target<Sprite>(steps[0]) == sprite && table.target<Sound>(steps[1]) == sound);
    CHECK(table.target<Animation>(steps[2]) == table.find<Animation>("inner"));
    for (int i = 0; i < 3; i++) CHECK(steps[i].hold_ms == number(5 + i));
  }
}

// Whether a T compiles, in each place that takes a number.
template <class T>
constexpr bool places_that_take[] = {
    requires(Assets assets, T n) { assets.add_sprite("", "", n, 0, 0, 0); },
    requires(Assets assets, T n) { assets.add_sprite("", "", 0, n, 0, 0); },
    requires(Assets assets, T n) { assets.add_sprite("", "", 0, 0, n, 0); },
    requires(Assets assets, T n) { assets.add_sprite("", "", 0, 0, 0, n); },
    requires(Assets assets, T n) { assets.add_sound("", "", n); },
    requires(T n) { NamedStep(Kind::sprite, "", n); },
    requires(NamedStep step, T n) { step.hold_ms = n; },
    requires(NamedStep step, T n) { step.hold_ms += n; },
    requires(NamedStep step, T n) { step.hold_ms -= n; },
    requires(NamedStep step, T n) { step.hold_ms *= n; },
    requires(NamedStep step, T n) { step.hold_ms /= n; },
    requires(T n) { Limits{.width = n}; },
    requires(T n) { Limits{.height = n}; },
    requires(T n) { Limits{.volume = n}; },
    requires(T n) { Limits{.depth = n}; },
    requires(T n) { Limits{.steps = n}; },
    requires(T n) { Limits{.duration = n}; },
    requires(Limits limits, T n) { limits.steps = n; },
    requires(Limits limits, T n) { limits.steps.emplace(n); },
    requires(Limits limits, T n) { *limits.steps = n; },
    requires(Limits limits, std::optional<T> n) { limits.steps = n; },
};

template <class... T>
constexpr bool taken_everywhere = (std::ranges::all_of(places_that_take<T>, std::identity{}) && ...);
template <class... T>
constexpr bool taken_nowhere = (std::ranges::none_of(places_that_take<T>, std::identity{}) && ...);

// A game's own setting, which converts to its value.
template <class T> struct Setting { operator T() const; };

static_assert(taken_everywhere<bool, char, int, uint32_t, int64_t, size_t, __int128_t>);
static_assert(taken_everywhere<Budget, Setting<int>, Setting<uint64_t>>);
static_assert(taken_nowhere<float, double, long double>);
static_assert(taken_nowhere<Setting<float>, Setting<double>>);

TEST(an_assets_whole_numbers_wrap) {
  int minus_one = -1;
  int64_t too_large = 5'000'000'000;
  Assets assets;
  assets.add_sprite("p", "p.png", minus_one, too_large, 1, 1);
  assets.add_sound("s", "s.ogg", too_large);
  assets.add_animation("a", {NamedStep(Kind::sprite, "p", minus_one)});
  const Bytes block = baked_bytes(assets);
  Table table = std::get<Table>(verify(block));
  CHECK(table.sprites()[0].x == 4'294'967'295 && table.sprites()[0].y == 705'032'704);
  CHECK(table.sounds()[0].volume == 705'032'704);
  CHECK(table.steps(table.animations()[0])[0].hold_ms == 4'294'967'295);
}

TEST(a_wait_does_arithmetic_as_a_uint32_does) {
  NamedStep worked{Kind::sprite, "p", 100}, wrapped{Kind::sprite, "p", 0};
  worked.hold_ms += 20;
  worked.hold_ms *= 3;
  worked.hold_ms -= 10;
  worked.hold_ms /= 4;
  wrapped.hold_ms -= 1;
#pragma GCC diagnostic push
#pragma GCC diagnostic ignored "-Wmissing-field-initializers"
  const NamedStep left_out{Kind::sprite, "p"};
#pragma GCC diagnostic pop

  Assets assets;
  assets.add_sprite("p", "p.png", 0, 0, 1, 1);
  assets.add_animation("a", {worked, wrapped, left_out});
  const Bytes block = baked_bytes(assets);
  const Table table = std::get<Table>(verify(block));
  const auto steps = table.steps(table.animations()[0]);
  CHECK(block.size() == 204 && steps.size() == 3);
  CHECK(steps[0].hold_ms == 87 && steps[1].hold_ms == 4'294'967'295 && steps[2].hold_ms == 0);
}
