// Tests the library as a C++ game uses it. It's built with the address and undefined-behavior
// sanitizers, so a misaligned or stray read of an approved block stops it.
#include <array>
#include <cstdio>
#include <cstdlib>
#include <cstring>
#include <random>
#include <ranges>
#include <thread>

#include "baked_assets.hpp"

struct Test { const char* name; void (*run)(); };
inline std::vector<Test> all_tests;

// Begins a test, and adds it to those that `main` runs.
#define TEST(name)                                                                 \
  static void name();                                                              \
  static const bool name##_is_listed = (all_tests.push_back({#name, name}), true); \
  static void name()

#define CHECK(condition) \
  ((condition) ? void()  \
               : (std::fprintf(stderr, "%s:%d: %s\n", __FILE__, __LINE__, #condition), std::abort()))

using namespace baked;
using namespace std::literals;
using Bytes = std::vector<std::byte>;

static Assets sample() {
  Assets assets;
  assets.add_animation("intro", {{Kind::animation, "walk", 5}, {Kind::sprite, "é", 6}});
  assets.add_sprite("hero", "sheet.png", 1, 2, 3, 4);
  assets.add_sprite("é", "sheet.png", 5, 6, 7, 8);
  assets.add_sound("thud", "thud.ogg", 80);
  assets.add_animation("walk", {{Kind::sprite, "hero", 100}, {Kind::sound, "thud", 0}});
  assets.add_animation("", {});
  return assets;
}

// A block's bytes, or else the refusal's message.
using Outcome = std::variant<Bytes, std::string>;

static Outcome outcome(const Assets& assets, const Limits& limits = {}) {
  const auto result = assets.bake(limits);
  if (auto* bad = std::get_if<BadAssets>(&result)) return bad->message;
  const auto bytes = std::get<Block>(result).bytes();
  return Bytes(bytes.begin(), bytes.end());
}

// Each of these stops the tests if the outcome is the other one.
static Bytes baked_bytes(const Assets& assets, const Limits& limits = {}) {
  return std::get<Bytes>(outcome(assets, limits));
}

static std::string refusal(const Assets& assets, const Limits& limits = {}) {
  return std::get<std::string>(outcome(assets, limits));
}

TEST(reads_a_baked_block_in_place) {
  Block block = std::get<Block>(sample().bake());
  Table table = std::get<Table>(verify(block.bytes()));
  const Sprite* hero = table.find<Sprite>("hero");
  CHECK(hero && hero->x == 1 && hero->y == 2 && hero->width == 3 && hero->height == 4);
  CHECK(table.text(hero->image).data() == table.text(table.find<Sprite>("é")->image).data());
  CHECK(table.find<Sound>("thud")->volume == 80);
  CHECK(!table.find<Sound>("hero") && !table.find<Sprite>("her") && !table.find<Sprite>("\xff"));

  auto steps = table.steps(*table.find<Animation>("intro"));
  CHECK(steps.size() == 2 && steps[0].hold_ms == 5 && !table.target<Sprite>(steps[0]));
  CHECK(table.target<Animation>(steps[0]) == table.find<Animation>("walk"));

  Bytes empty = baked_bytes(Assets());
  CHECK(!std::get<Table>(verify(empty)).find<Sprite>(""));
}

TEST(refuses_bad_assets) {
  Assets cyclic = sample(), misnamed = sample(), misfiled = sample();
  cyclic.add_animation("loop", {{Kind::sprite, "hero", 1}, {Kind::animation, "loop", 1}});
  CHECK(refusal(cyclic) == "step 1 of \"loop\" makes that animation contain itself");
  misnamed.add_sound("bad\xff", "x", 1);
  CHECK(refusal(misnamed) == "the name \"bad\\xff\" isn't UTF-8, or has a zero byte");
  misfiled.add_sound("beep", "x\0y"sv, 1);
  CHECK(refusal(misfiled) == "the file of \"beep\" isn't UTF-8, or has a zero byte");
}

// The C interface has one byte for a kind, so 256, 257 and 258 could pass for the real ones.
TEST(refuses_a_step_of_an_unknown_kind) {
  for (uint32_t kind : {3u, 7u, 255u, 256u, 257u, 258u, 0x1'0000u, 0x8000'0000u, 0xffff'ffffu}) {
    for (auto target : {"hero", "thud", "walk", "nothing"}) {
      Assets assets = sample();
      assets.add_animation("odd", {{Kind::sprite, "hero", 1}, {Kind(kind), target, 1}});
      CHECK(refusal(assets) == "step 1 of \"odd\" isn't for a sprite, a sound or an animation");
    }
  }

  for (auto names : {"ab"sv, "ba"sv}) {
    Assets assets;
    for (char name : names) assets.add_animation({&name, 1}, {{Kind(9), "", 0}, {Kind(3), "", 0}});
    CHECK(refusal(assets) == "step 0 of \"a\" isn't for a sprite, a sound or an animation");
  }

  Assets misnamed;
  misnamed.add_animation("bad\xff", {{Kind(3), "", 0}});
  CHECK(refusal(misnamed) == "the name \"bad\\xff\" isn't UTF-8, or has a zero byte");
}

static std::string refusal_of_a_sprite(std::string_view name, std::string_view image = "a.png") {
  Assets assets;
  assets.add_sprite(name, image, 0, 0, 1, 1);
  return refusal(assets);
}

static std::string refusal_of_twins(std::string_view name) {
  Assets assets;
  assets.add_sprite(name, "a.png", 0, 0, 1, 1);
  assets.add_sound(name, "a.ogg", 1);
  return refusal(assets);
}

static std::string refusal_of_a_step(std::string_view name, Kind kind, std::string_view target) {
  Assets assets;
  assets.add_animation(name, {{kind, target, 1}});
  return refusal(assets);
}

TEST(a_name_cannot_cut_or_garble_a_message) {
  CHECK(refusal_of_a_sprite("he\0ro"sv) == R"(the name "he\x00ro" isn't UTF-8, or has a zero byte)");
  CHECK(refusal_of_a_sprite("\xc3\xa9\xe2\x82\x41\xff") ==
        R"(the name "é\xe2\x82A\xff" isn't UTF-8, or has a zero byte)");
  CHECK(refusal_of_twins("\x61\x22\x5c\x0a\xc2\x9b") == R"(two assets are named "a\"\\\x0a\xc2\x9b")");
  CHECK(refusal_of_a_step("a\tb", Kind(7), "") ==
        R"(step 0 of "a\x09b" isn't for a sprite, a sound or an animation)");
}

// Pieces of a name, and how each is shown. None starts with a byte that could finish another.
static const std::pair<std::string_view, std::string_view> pieces[] = {
    {" ~'{", " ~'{"}, {"x0a", "x0a"}, {"é音😀", "é音😀"}, {"\u00a0\ufffd", "\u00a0\ufffd"},
    {"\\", R"(\\)"}, {"\"", R"(\")"}, {"\n", R"(\x0a)"}, {"\x1f\x7f", R"(\x1f\x7f)"},
    {"\u0080\u009f", R"(\xc2\x80\xc2\x9f)"},
    // The rest can't be stored.
    {"\0"sv, R"(\x00)"}, {"\xff", R"(\xff)"}, {"é\xa9", R"(é\xa9)"}, {"\xc2", R"(\xc2)"},
    {"\xf0\x9f\x98", R"(\xf0\x9f\x98)"},          // Cut off
    {"\xc0\xa2", R"(\xc0\xa2)"},                  // An overlong quote
    {"\xed\xa0\x80", R"(\xed\xa0\x80)"},          // A surrogate
    {"\xf4\x90\x80\x80", R"(\xf4\x90\x80\x80)"},  // Past U+10FFFF
};
constexpr size_t storable_pieces = 9;

TEST(every_message_escapes_any_name) {
  std::mt19937 random(1);
  for (int round = 0; round < 2000; round++) {
    std::string name, shown;
    bool is_storable = true;
    for (int left = random() % 5; left > 0; left--) {
      const size_t i = random() % std::size(pieces);
      name += pieces[i].first;
      shown += pieces[i].second;
      is_storable &= i < storable_pieces;
    }

    const std::string quoted = '"' + shown + '"', step = "step 0 of " + quoted;
    const std::string is_bad = quoted + " isn't UTF-8, or has a zero byte";
    CHECK(refusal_of_twins(name) == "two assets are named " + quoted);
    if (!is_storable) {
      CHECK(refusal_of_a_sprite(name) == "the name " + is_bad);
      continue;
    }

    CHECK(refusal_of_a_sprite(name, "\xff") == "the file of " + is_bad);
    auto with_step = [&](Kind kind, std::string_view to) { return refusal_of_a_step(name, kind, to); };
    CHECK(with_step(Kind::sound, "nothing") == step + " names an asset that doesn't exist");
    CHECK(with_step(Kind::sound, name) == step + " names an asset of another kind");
    CHECK(with_step(Kind::animation, name) == step + " makes that animation contain itself");
    CHECK(with_step(Kind(7), name) == step + " isn't for a sprite, a sound or an animation");

    Assets limited;
    limited.add_sprite("dot", "a.png", 0, 0, 1, 1);
    limited.add_animation(name, {{Kind::sprite, "dot", 1}});
    CHECK(refusal(limited, {.steps = 0}) == step + " goes over the steps limit of 0");
    limited = Assets();
    limited.add_sound(name, "/", 1);
    CHECK(refusal(limited, {.plain_files = true}) ==
          "the file of " + quoted + " isn't a plain file name");
  }
}

TEST(a_table_gives_each_text_as_it_is_stored) {
  const auto name = "a\n\x1b[2J"sv;
  Assets assets;
  assets.add_sprite(name, "../x.png", 0, 0, 1, 1);
  assets.add_animation("walk", {{Kind::sprite, name, 5}});
  const Bytes block = baked_bytes(assets);
  Table table = std::get<Table>(verify(block));
  const Sprite* sprite = table.find<Sprite>(name);
  CHECK(sprite && table.text(sprite->name) == name && table.text(sprite->image) == "../x.png");
}

// No proof sees the headers, so this sends every bit of every number through them and back.
TEST(passes_every_field_unchanged) {
  for (int bit = 0; bit < 32; bit++) {
    auto number = [&](int field) { return std::rotl(1u, bit + field); };
    const std::string image(bit * 10, 'i'), file(bit * 3000, 'f');
    Assets added;
    added.add_sprite("p", image, number(0), number(1), number(2), number(3));
    added.add_sound("s", file, number(4));
    added.add_animation("inner", {});
    added.add_animation("a", {{Kind::sprite, "p", number(5)},
                              {Kind::sound, "s", number(6)},
                              {Kind::animation, "inner", number(7)}});

    const Bytes block = baked_bytes(Assets(std::move(added)));
    Table table = std::get<Table>(verify(block));
    const Sprite* sprite = table.find<Sprite>("p");
    CHECK(table.text(sprite->image) == image && sprite->x == number(0) && sprite->y == number(1));
    CHECK(sprite->width == number(2) && sprite->height == number(3));
    const Sound* sound = table.find<Sound>("s");
    CHECK(table.text(sound->file) == file && sound->volume == number(4));
    auto steps = table.steps(*table.find<Animation>("a"));
    CHECK(steps.size() == 3 && table.index().size() == 4);
    CHECK(table.target<Sprite>(steps[0]) == sprite && table.target<Sound>(steps[1]) == sound);
    CHECK(table.target<Animation>(steps[2]) == table.find<Animation>("inner"));
    for (int i = 0; i < 3; i++) CHECK(steps[i].hold_ms == number(5 + i));
  }
}

TEST(refuses_an_empty_or_misaligned_block) {
  CHECK(std::get<BadField>(verify({})).path == "header.magic");
  Bytes shifted = baked_bytes(sample());
  shifted.insert(shifted.begin(), 2, std::byte{0});
  CHECK(std::get<BadField>(verify(std::span(shifted).subspan(2))).path == "address");
  CHECK(std::get<BadField>(verify({}, {.depth = 1})).path == "header.magic");
  CHECK(std::get<BadField>(verify(std::span(shifted).subspan(2), {.depth = 1})).path == "address");
}

// Adds the walk to any assets that are given.
static Assets the_walk(Assets assets = {}) {
  assets.add_sprite("left", "hero.png", 0, 0, 16, 24);
  assets.add_sprite("right", "hero.png", 16, 0, 16, 24);
  assets.add_sound("step", "step.ogg", 80);
  assets.add_animation("stride", {{Kind::sprite, "left", 120},
                                  {Kind::sound, "step", 0},
                                  {Kind::sprite, "right", 120}});
  assets.add_animation("walk", {{Kind::animation, "stride", 0}, {Kind::animation, "stride", 20}});
  return assets;
}

constexpr Limits just_enough{.width = 32, .height = 24, .volume = 80, .depth = 1, .steps = 8,
                             .duration = 500, .plain_files = true};

static std::string verdict_under(const Bytes& block, const Limits& limits) {
  auto verdict = verify(block, limits);
  auto* bad = std::get_if<BadField>(&verdict);
  if (!bad) return "approved";
  CHECK(bad->message.starts_with(bad->path + " "));
  return bad->message;
}

TEST(verifies_under_each_limit) {
  const Bytes block = baked_bytes(the_walk());
  CHECK(std::get<Table>(verify(block, just_enough)).find<Sprite>("right")->x == 16);
  for (const auto& [limits, message] : std::initializer_list<std::pair<Limits, std::string_view>>{
           {{}, "approved"},
           {{.width = 31}, "sprites[1].width goes over the width limit of 31"},
           {{.height = 23}, "sprites[0].height goes over the height limit of 23"},
           {{.volume = 79}, "sounds[0].volume goes over the volume limit of 79"},
           {{.depth = 0}, "animations[1].steps[0].target goes over the depth limit of 0"},
           {{.steps = 7}, "animations[1].steps[1].target goes over the steps limit of 7"},
           {{.duration = 480}, "animations[1].steps[1].hold_ms goes over the duration limit of 480"},
       }) {
    CHECK(verdict_under(block, limits) == message);
  }

  Assets hostile;
  hostile.add_sprite("far", "../../etc/passwd", 0xffff'ffff, 0, 1, 1);
  const Bytes far = baked_bytes(hostile);
  CHECK(verdict_under(far, {}) == "approved");
  CHECK(verdict_under(far, {.plain_files = true}) == "sprites[0].image isn't a plain file name");
  CHECK(verdict_under(far, {.width = 0xffff'ffff}) ==
        "sprites[0].width goes over the width limit of 4294967295");

  Bytes damaged = block;
  damaged[damaged.size() - 8] = std::byte{3};
  CHECK(verdict_under(damaged, {.width = 0}) == "index[4].kind isn't a kind of asset");
}

TEST(bakes_under_limits) {
  Assets assets = the_walk();
  CHECK(baked_bytes(assets, just_enough) == baked_bytes(assets));
  CHECK(refusal(assets, {.volume = 79, .depth = 0}) ==
        R"(the volume of "step" goes over the volume limit of 79)");
  CHECK(refusal(assets, {.steps = 7}) == R"(step 1 of "walk" goes over the steps limit of 7)");

  assets.add_animation("z", {{Kind(7), "left", 0}});
  CHECK(refusal(assets, {.width = 0}) == R"(step 0 of "z" isn't for a sprite, a sound or an animation)");
}

static void check_out_of_range(const Assets& assets, const Limits& limits, const std::string& path) {
  const std::string message = path + " isn't from 0 to 4294967295";
  const Bytes block = baked_bytes(assets);
  CHECK(verdict_under(block, limits) == message && refusal(assets, limits) == message);
  CHECK(std::get<BadField>(verify(block, limits)).path == path);
}

TEST(refuses_a_duration_limit_that_is_out_of_range) {
  const int budget = 1000, spent = 1001;
  check_out_of_range(the_walk(), {.duration = budget - spent}, "limits.duration");
  check_out_of_range(the_walk(), {.duration = 5'000'000'000}, "limits.duration");
  Limits earlier = just_enough;
  earlier.duration = -1;
  check_out_of_range(the_walk(), earlier, "limits.duration");

  const Bytes block = baked_bytes(the_walk());
  CHECK(verdict_under(block, {.duration = int64_t{499}}) ==
        "animations[1].steps[1].hold_ms goes over the duration limit of 499");
  CHECK(verdict_under(block, {.duration = 500}) == "approved");
  CHECK(verdict_under(block, {.duration = int64_t{4'294'967'295}}) == "approved");
  CHECK(verdict_under(block, {.duration = std::nullopt}) == "approved");
}

TEST(a_bad_limit_comes_after_other_refusals_and_ahead_of_a_field_that_is_over) {
  const Limits limits{.volume = 79, .steps = 4'294'967'296, .duration = -1};
  check_out_of_range(the_walk(), limits, "limits.steps");
  check_out_of_range(Assets(), limits, "limits.steps");
  Assets misfiled;
  misfiled.add_sound("s", "../s.ogg", 1);
  check_out_of_range(misfiled, {.depth = -1, .plain_files = true}, "limits.depth");

  const Bytes block = baked_bytes(the_walk());
  CHECK(std::get<BadField>(verify(std::span(block).first(388), limits)).path == "header.size");
  CHECK(std::get<BadField>(verify(std::span(block).subspan(2), limits)).path == "address");
  Assets gone, odd;
  gone.add_animation("z", {{Kind::sprite, "gone", 0}});
  CHECK(refusal(gone, limits) == R"(step 0 of "z" names an asset that doesn't exist)");
  odd.add_animation("z", {{Kind(7), "", 0}});
  CHECK(refusal(odd, limits) == R"(step 0 of "z" isn't for a sprite, a sound or an animation)");
}

using Limit = decltype(Limits::width);

// The limits that are numbers, in the order that a bad one is reported.
static const std::pair<std::string, Limit Limits::*> number_limits[] = {
    {"width", &Limits::width}, {"height", &Limits::height}, {"volume", &Limits::volume},
    {"depth", &Limits::depth}, {"steps", &Limits::steps},   {"duration", &Limits::duration},
};

// The ways in which a game can give a limit its number.
template <class T> static std::array<Limit, 6> ways_to_set_a_limit(T number) {
  std::array<Limit, 6> limits{number, std::optional<T>(number), 1, 1, 1, 1};
  limits[2] = number;
  limits[3] = std::optional<T>(number);
  limits[4].emplace(number);
  *limits[5] = number;
  return limits;
}

// A limit that's in range has to act just as that uint32_t does.
static void check_limit(const Limit& given, std::optional<uint32_t> in_range) {
  static const Assets assets = the_walk();
  static const Bytes block = baked_bytes(assets);
  for (const auto& [name, limit] : number_limits) {
    Limits limits, plain;
    limits.*limit = given;
    plain.*limit = in_range;
    if (!in_range) {
      check_out_of_range(assets, limits, "limits." + name);
    } else if (const std::string verdict = verdict_under(block, limits); verdict == "approved") {
      CHECK(*in_range >= *(just_enough.*limit) && baked_bytes(assets, limits) == block);
    } else {
      CHECK(verdict.ends_with(name + " limit of " + std::to_string(*in_range)));
      CHECK(refusal(assets, limits) == refusal(assets, plain));
    }
  }
}

// Tries a type's numbers on both sides of each power of two, and of each one's negative.
template <class T> static void check_limits_of() {
  for (size_t bit = 0; bit < sizeof(T) * 8; bit++) {
    const __uint128_t power = __uint128_t{1} << bit;
    for (__uint128_t bits : {power - 1, power, -power, ~power}) {
      const T number = static_cast<T>(bits);
      std::optional<uint32_t> in_range;
      if (static_cast<__uint128_t>(number) <= 4'294'967'295) in_range = number;
      for (const auto& given : ways_to_set_a_limit(number)) check_limit(given, in_range);
    }
  }
}

enum Budget : int64_t {};

TEST(a_limit_is_applied_as_given_or_refused) {
  check_limits_of<int8_t>(), check_limits_of<uint8_t>();
  check_limits_of<int16_t>(), check_limits_of<uint16_t>();
  check_limits_of<int32_t>(), check_limits_of<uint32_t>();
  check_limits_of<int64_t>(), check_limits_of<uint64_t>();
  check_limits_of<__int128_t>(), check_limits_of<__uint128_t>();
  check_limits_of<Budget>();
}

TEST(reports_the_first_of_several_bad_limits) {
  for (unsigned bad = 1; bad < 64; bad++) {
    Limits limits;
    for (int i = 0; i < 6; i++) limits.*number_limits[i].second = (bad >> i & 1) ? -1 : 0;
    check_out_of_range(the_walk(), limits, "limits." + number_limits[std::countr_zero(bad)].first);
  }
}

// Whether a T compiles, in each place that takes a number.
template <class T>
constexpr bool places_that_take[] = {
    requires(Assets assets, T n) { assets.add_sprite("", "", n, 0, 0, 0); },
    requires(Assets assets, T n) { assets.add_sprite("", "", 0, n, 0, 0); },
    requires(Assets assets, T n) { assets.add_sprite("", "", 0, 0, n, 0); },
    requires(Assets assets, T n) { assets.add_sprite("", "", 0, 0, 0, n); },
    requires(Assets assets, T n) { assets.add_sound("", "", n); },
    requires(T n) { NamedStep(Kind::sprite, "", n); },
    requires(NamedStep step, T n) { step.hold_ms = n; },
    requires(NamedStep step, T n) { step.hold_ms += n; },
    requires(NamedStep step, T n) { step.hold_ms -= n; },
    requires(NamedStep step, T n) { step.hold_ms *= n; },
    requires(NamedStep step, T n) { step.hold_ms /= n; },
    requires(T n) { Limits{.width = n}; },
    requires(T n) { Limits{.height = n}; },
    requires(T n) { Limits{.volume = n}; },
    requires(T n) { Limits{.depth = n}; },
    requires(T n) { Limits{.steps = n}; },
    requires(T n) { Limits{.duration = n}; },
    requires(Limits limits, T n) { limits.steps = n; },
    requires(Limits limits, T n) { limits.steps.emplace(n); },
    requires(Limits limits, T n) { *limits.steps = n; },
    requires(Limits limits, std::optional<T> n) { limits.steps = n; },
};

template <class... T>
constexpr bool taken_everywhere = (std::ranges::all_of(places_that_take<T>, std::identity{}) && ...);
template <class... T>
constexpr bool taken_nowhere = (std::ranges::none_of(places_that_take<T>, std::identity{}) && ...);

// A game's own setting, which converts to its value.
template <class T> struct Setting { operator T() const; };

static_assert(taken_everywhere<bool, char, int, uint32_t, int64_t, size_t, __int128_t>);
static_assert(taken_everywhere<Budget, Setting<int>, Setting<uint64_t>>);
static_assert(taken_nowhere<float, double, long double>);
static_assert(taken_nowhere<Setting<float>, Setting<double>>);

TEST(an_assets_whole_numbers_wrap) {
  int minus_one = -1;
  int64_t too_large = 5'000'000'000;
  Assets assets;
  assets.add_sprite("p", "p.png", minus_one, too_large, 1, 1);
  assets.add_sound("s", "s.ogg", too_large);
  assets.add_animation("a", {NamedStep(Kind::sprite, "p", minus_one)});
  const Bytes block = baked_bytes(assets);
  Table table = std::get<Table>(verify(block));
  CHECK(table.sprites()[0].x == 4'294'967'295 && table.sprites()[0].y == 705'032'704);
  CHECK(table.sounds()[0].volume == 705'032'704);
  CHECK(table.steps(table.animations()[0])[0].hold_ms == 4'294'967'295);
}

TEST(skips_a_repeat) {
  const Bytes once = baked_bytes(the_walk());
  Assets assets = the_walk();
  assets.add_sound("step", "step.ogg", 80);
  CHECK(once.size() == 392 && baked_bytes(assets) == once);
  CHECK(baked_bytes(the_walk(the_walk(the_walk()))) == once);

  assets = the_walk(the_walk());
  CHECK(baked_bytes(assets, just_enough) == once);
  CHECK(refusal(assets, {.volume = 79}) == R"(the volume of "step" goes over the volume limit of 79)");
  assets.add_sound("left!", "step.ogg", 80);
  assets.add_sound("left!", "step.ogg", 79);
  CHECK(refusal(assets) == R"(two assets are named "left!")");
  for (auto name : {"right", "walk"}) assets.add_sound(name, "step.ogg", 80);
  CHECK(refusal(assets) == R"(two assets are named "right")");
}

static std::string refusal_of_two(const std::vector<NamedStep>& a, const std::vector<NamedStep>& b) {
  Assets assets;
  assets.add_animation("z", a);
  assets.add_animation("z", b);
  return refusal(assets);
}

// The library isn't shown such a step, so it may take the animation for a repeat.
TEST(skipping_a_repeat_hides_no_step_of_an_unknown_kind) {
  const std::vector<NamedStep> odd{{Kind(7), "", 0}}, other{{Kind::sprite, "p", 0}};
  const auto message = R"(step 0 of "z" isn't for a sprite, a sound or an animation)";
  CHECK(refusal_of_two(odd, odd) == message);
  CHECK(refusal_of_two({}, odd) == message && refusal_of_two(odd, {}) == message);
  CHECK(refusal_of_two(other, odd) == R"(two assets are named "z")");
  CHECK(refusal_of_two(odd, other) == R"(two assets are named "z")");
}

// The ways in which an author can give a step its target.
static void (*const ways_to_add_a_step[])(std::vector<NamedStep>&, const std::string&) = {
    [](auto& steps, auto& text) { steps.push_back({Kind::sound, text, 1}); },
    [](auto& steps, auto& text) { steps.push_back({Kind::sound, text.c_str(), 1}); },
    [](auto& steps, auto& text) { steps.push_back({Kind::sound, std::string(text), 1}); },
    [](auto& steps, auto& text) { steps.push_back({Kind::sound, std::string_view(text), 1}); },
    [](auto& steps, auto& text) { steps.push_back({Kind::sound, {text.data(), text.size()}, 1}); },
    [](auto& steps, auto& text) { steps.push_back({.kind = Kind::sound, .target = text, .hold_ms = 1}); },
    [](auto& steps, auto& text) { steps.emplace_back(Kind::sound, text, 1); },
    [](auto& steps, auto& text) { steps.emplace_back(Kind::sound, "", 1).target = text; },
    [](auto& steps, auto& text) { steps.emplace_back(Kind::sound, "", 1).target = std::string_view(text); },
    [](auto& steps, auto& text) {
      const NamedStep original{Kind::sound, text, 1};
      steps.push_back(original);
    },
};

// Every text comes from one variable, which is overwritten or freed as soon as it has been given.
TEST(bakes_what_each_text_said_when_it_was_given) {
  auto name = [](size_t n) { return std::string(1 + n * 5, 'a' + n); };
  std::mt19937 random(1);
  for (int round = 0; round < 300; round++) {
    Assets assets;
    auto text = std::make_unique<std::string>();
    auto give = [&](size_t n, auto use) {
      use(*text = name(n));
      std::ranges::fill(*text, '?');
      if (random() % 2) text = std::make_unique<std::string>();
    };

    for (size_t n = 0; n < 8; n++) give(n, [&](auto& given) { assets.add_sound(given, given, 1); });
    give(8, [&](auto& given) { assets.add_sprite(given, given, 0, 0, 1, 1); });
    std::vector<size_t> meant(random() % 20);
    std::vector<NamedStep> steps;
    for (size_t& n : meant) {
      auto add_step = ways_to_add_a_step[random() % std::size(ways_to_add_a_step)];
      give(n = random() % 8, [&](auto& given) { add_step(steps, given); });
    }
    give(9, [&](auto& given) { assets.add_animation(given, std::exchange(steps, {})); });

    const Bytes block = baked_bytes(assets);
    Table table = std::get<Table>(verify(block));
    CHECK(table.text(table.find<Sprite>(name(8))->image) == name(8));
    auto file_of = [&](const Step& step) { return table.text(table.target<Sound>(step)->file); };
    CHECK(std::ranges::equal(table.steps(*table.find<Animation>(name(9))), meant, {}, file_of, name));
  }
}

// Bakes three frames, and the animation `run` with these steps.
static Bytes the_run(const std::vector<NamedStep>& steps) {
  Assets assets;
  for (auto name : {"frame0", "frame1", "frame2"}) assets.add_sprite(name, "s.png", 0, 0, 1, 1);
  assets.add_animation("run", steps);
  return baked_bytes(assets);
}

TEST(bakes_steps_that_were_made_in_a_loop) {
  const Bytes block = the_run(
      {{Kind::sprite, "frame0", 100}, {Kind::sprite, "frame1", 100}, {Kind::sprite, "frame2", 100}});
  Table table = std::get<Table>(verify(block));
  std::string shown;
  for (const Step& step : table.steps(*table.find<Animation>("run"))) {
    shown += table.text(table.target<Sprite>(step)->name);
  }
  CHECK(block.size() == 312 && shown == "frame0frame1frame2");

  std::vector<NamedStep> of_temporaries, of_a_variable, of_views;
  std::string variable;
  for (int i = 0; i < 3; i++) {
    of_temporaries.push_back({Kind::sprite, "frame" + std::to_string(i), 100});
    variable = "frame" + std::to_string(i);
    of_a_variable.push_back({Kind::sprite, variable, 100});
    of_views.push_back({Kind::sprite, std::string_view(variable), 100});
  }

  CHECK(the_run(of_a_variable) == block);
  CHECK(the_run(of_views) == block);
  CHECK(the_run(of_temporaries) == block);
}

// In these, a T& is a variable, and a plain T is a temporary or what std::move gives.
template <class T> constexpr bool is_taken = requires { verify(std::declval<T>()); };
template <class T> constexpr bool is_taken_in_braces = requires { verify({std::declval<T>()}); };
template <class T> constexpr bool is_taken_with_limits = requires { verify(std::declval<T>(), {}); };
template <class T> constexpr bool gives_bytes = requires { std::declval<T>().bytes(); };

// How many of the four ways to call verify compile: in braces or not, and with limits or not.
template <class T>
constexpr int ways_taken = is_taken<T> + is_taken_in_braces<T> + is_taken_with_limits<T> +
                           requires { verify({std::declval<T>()}, {}); };

template <class... T> constexpr bool all_taken = ((ways_taken<T> == 4) && ...);
template <class... T> constexpr bool none_taken = ((ways_taken<T> == 0) && ...);
template <class T> constexpr bool needs_a_name = all_taken<T&, const T&> && none_taken<T, const T>;
template <class T> constexpr bool is_always_taken = all_taken<T&, const T&, T, const T>;

// A game's own owners of bytes, which aren't containers.
struct ConvertsToSpan { Bytes owned; operator std::span<const std::byte>() const; };
struct ExtendsSpan : std::span<const std::byte> { Bytes owned; };

static_assert(needs_a_name<Bytes>);
static_assert(needs_a_name<std::array<std::byte, 140>>);
static_assert(needs_a_name<std::byte[140]>);
static_assert(needs_a_name<std::initializer_list<std::byte>>);
static_assert(needs_a_name<ConvertsToSpan>);
// Braces copy this one's span out of it, and a span doesn't say who owns its bytes.
static_assert(all_taken<ExtendsSpan&> && !is_taken<ExtendsSpan> && !is_taken<const ExtendsSpan>);
static_assert(!is_taken_with_limits<ExtendsSpan> && !is_taken_with_limits<const ExtendsSpan>);
static_assert(is_always_taken<std::span<const std::byte>>);
static_assert(is_always_taken<std::span<std::byte>>);
static_assert(is_always_taken<std::span<std::byte, 140>>);
static_assert(is_always_taken<std::ranges::subrange<Bytes::iterator>>);
static_assert(requires(Bytes kept) { verify({kept.data(), kept.size()}); });
static_assert(gives_bytes<Block&> && gives_bytes<const Block&>);
static_assert(!gives_bytes<Block> && !gives_bytes<const Block>);

static Assets just_the_hero() {
  Assets assets;
  assets.add_sprite("hero", "sheet.png", 0, 0, 16, 24);
  return assets;
}

static bool has_the_hero(const std::variant<Table, BadField>& verdict) {
  const Table& table = std::get<Table>(verdict);
  const Sprite* hero = table.find<Sprite>("hero");
  return hero && table.text(hero->image) == "sheet.png";
}

TEST(borrows_bytes_that_are_kept_in_a_variable) {
  Block block = std::get<Block>(just_the_hero().bake());
  Bytes loaded = baked_bytes(just_the_hero());
  std::vector<char> kept(loaded.size());
  std::memcpy(kept.data(), loaded.data(), loaded.size());
  for (const auto& verdict :
       {verify(block.bytes()), verify(loaded), verify(std::as_bytes(std::span(kept)))}) {
    CHECK(has_the_hero(verdict));
  }

  // Nothing is copied, so the last table ends where the caller's bytes do.
  auto index = std::as_bytes(std::get<Table>(verify(loaded)).index());
  CHECK(index.data() + index.size() == loaded.data() + loaded.size());
}

TEST(a_block_that_was_moved_from_gives_no_bytes) {
  Block a = std::get<Block>(just_the_hero().bake());
  const std::byte* address = a.bytes().data();
  auto earlier = verify(a.bytes());
  Block b = std::move(a);
  CHECK(a.bytes().empty() && std::get<BadField>(verify(a.bytes())).path == "header.magic");
  CHECK(b.bytes().size() == 140 && b.bytes().data() == address && has_the_hero(earlier));
}

TEST(a_block_that_was_assigned_from_gives_no_bytes) {
  Block a = std::get<Block>(just_the_hero().bake()), b = std::get<Block>(Assets().bake());
  CHECK(b.bytes().size() == 68);
  b = std::move(a);
  CHECK(a.bytes().empty() && b.bytes().size() == 140 && has_the_hero(verify(b.bytes())));
}

// Bakes, moves, swaps and drops a few Blocks, each sometimes with itself, and tracks what each should
// own. The address sanitizer reports any bytes that are freed early, or never.
TEST(each_block_gives_just_the_bytes_that_it_owns) {
  struct Owned { const std::byte* address = nullptr; Bytes bytes; };
  std::array<std::unique_ptr<Block>, 4> blocks;
  std::array<Owned, 4> owned;
  std::mt19937 random(1);
  for (uint32_t round = 0; round < 10'000; round++) {
    const size_t to = random() % 4, from = random() % 4, action = random() % 5;
    if (action == 0 || !blocks[from]) {
      Assets assets;
      assets.add_sound("s", std::string(random() % 40, 'f'), round);
      blocks[to] = std::make_unique<Block>(std::get<Block>(assets.bake()));
      owned[to] = {blocks[to]->bytes().data(), baked_bytes(assets)};
    } else if (action == 1 || !blocks[to]) {
      blocks[to] = std::make_unique<Block>(std::move(*blocks[from]));
      owned[to] = std::exchange(owned[from], {});
    } else if (action == 2) {
      *blocks[to] = std::move(*blocks[from]);
      owned[to] = std::exchange(owned[from], {});
    } else if (action == 3) {
      std::swap(*blocks[to], *blocks[from]);
      std::swap(owned[to], owned[from]);
    } else {
      blocks[to].reset();
    }

    for (size_t i = 0; i < blocks.size(); i++) {
      if (!blocks[i]) continue;
      CHECK(std::ranges::equal(blocks[i]->bytes(), owned[i].bytes));
      CHECK(blocks[i]->bytes().data() == owned[i].address);
    }
  }
}

template <class T> static bool is_one_of(std::span<const T> rows, const T* record) {
  return std::any_of(rows.begin(), rows.end(), [&](const T& row) { return &row == record; });
}

static bool is_empty_c_string(std::string_view text) {
  return text.empty() && text.data() && text.data()[0] == 0;
}

TEST(does_not_follow_another_tables_offsets) {
  const Bytes hero_block = baked_bytes(just_the_hero()), walk_block = baked_bytes(the_walk());
  const Table hero = std::get<Table>(verify(hero_block)), walk = std::get<Table>(verify(walk_block));
  const auto file = walk.find<Sound>("step")->file, name = walk.find<Sprite>("right")->name;
  CHECK(file.bytes == 100 && is_empty_c_string(hero.text(file)));
  CHECK(name.bytes == 84 && is_empty_c_string(hero.text(name)));
  const Animation& stride = *walk.find<Animation>("stride");
  CHECK(hero.steps(stride).empty() && !hero.target<Sprite>(walk.steps(stride)[0]));

  // This offset happens to fit.
  const auto image = walk.find<Sprite>("left")->image;
  CHECK(image.bytes == 68 && hero.text(image) == "hero");
}

TEST(follows_a_copy_of_its_own_record_unless_it_was_changed) {
  const Bytes block = baked_bytes(the_walk());
  const Table table = std::get<Table>(verify(block));
  const Animation stride = *table.find<Animation>("stride");
  CHECK(table.steps(stride).size() == 3);
  CHECK(table.steps({stride.name, {stride.steps.bytes + 4}, 3}).empty());
  CHECK(table.steps({stride.name, stride.steps, 6}).empty());
  CHECK(table.steps({stride.name, stride.steps, 4'294'967'295}).empty());

  const Step step = table.steps(stride)[0];
  CHECK(table.target<Sprite>(step) == table.find<Sprite>("left"));
  CHECK(!table.target<Sprite>(Step{step.kind, step.target + 4, step.hold_ms}));
  CHECK(!table.target<Sound>(Step{Kind::sound, step.target, step.hold_ms}));
}

// Every number up to a little past a block's end, and those that could wrap to one in a sum, or when
// they're multiplied by a step's size.
static std::vector<uint32_t> numbers_to_try(uint32_t block_size) {
  std::vector<uint32_t> numbers;
  for (uint32_t n = 0; n < block_size + 30; n++) numbers.push_back(n);
  for (uint32_t wrap : {0x1555'5555u, 0x4000'0000u, 0x8000'0000u, 0xffff'ffffu - 30}) {
    for (uint32_t n = 0; n <= 30; n++) numbers.push_back(wrap + n);
  }

  return numbers;
}

template <class T> static const T* row_at(const Bytes& block, std::span<const T> rows, uint64_t offset) {
  for (const T& row : rows) {
    if (uint64_t(reinterpret_cast<const std::byte*>(&row) - block.data()) == offset) return &row;
  }

  return nullptr;
}

template <class T>
static void check_targets(const Bytes& block, const Table& table, std::span<const T> rows, uint32_t to) {
  for (Kind kind : {Kind::sprite, Kind::sound, Kind::animation, Kind(3), Kind(256)}) {
    const T* expected = kind == T::kind ? row_at(block, rows, to) : nullptr;
    CHECK(table.target<T>(Step{kind, to, 0}) == expected);
    CHECK(table.target<T>(IndexEntry{{0}, kind, to}) == expected);
  }
}

// Compares each kind of read with a search through all of the table's own records.
static void check_every_offset(const Assets& assets) {
  const Bytes block = baked_bytes(assets);
  const Table table = std::get<Table>(verify(block));
  const Header& header = *reinterpret_cast<const Header*>(block.data());
  auto rows = [&]<class T>(Extent<T> extent) {
    return std::span(reinterpret_cast<const T*>(block.data() + extent.offset.bytes), extent.count);
  };

  const std::vector<uint32_t> numbers = numbers_to_try(block.size());
  for (uint32_t offset : numbers) {
    const std::string_view text = table.text({offset});
    if (const String* string = row_at(block, rows(header.strings), offset)) {
      CHECK(text.data() == reinterpret_cast<const char*>(&block[string->text.bytes]));
      CHECK(text.size() == string->size);
    } else {
      CHECK(is_empty_c_string(text));
    }

    check_targets(block, table, table.sprites(), offset);
    check_targets(block, table, table.sounds(), offset);
    check_targets(block, table, table.animations(), offset);

    uint64_t whole_steps = 0;
    while (row_at(block, rows(header.steps), offset + whole_steps * sizeof(Step))) whole_steps++;
    for (uint32_t count : numbers) {
      const auto steps = table.steps({{0}, {offset}, count});
      CHECK(steps.size() == (count <= whole_steps ? count : 0));
      CHECK(steps.empty() || steps.data() == row_at(block, rows(header.steps), offset));
    }
  }
}

TEST(follows_just_the_offsets_of_its_own_records) {
  for (const Assets& assets :
       {Assets(), just_the_hero(), the_walk(), the_walk(just_the_hero()), sample()}) {
    check_every_offset(assets);
  }
}

// Touches all that a game could, with no checks of its own. A cycle would overflow the stack.
static void read_text(const Table& table, Offset<String> string) {
  CHECK(std::strlen(table.text(string).data()) == table.text(string).size());
}

static void read_steps(const Table& table, const Animation& animation) {
  for (const Step& step : table.steps(animation)) {
    auto* inner = table.target<Animation>(step);
    CHECK(is_one_of(table.sprites(), table.target<Sprite>(step)) ||
          is_one_of(table.sounds(), table.target<Sound>(step)) ||
          is_one_of(table.animations(), inner));
    if (inner) read_steps(table, *inner);
  }
}

template <class T> static void find_each(const Table& table, std::span<const T> rows) {
  for (const T& row : rows) {
    read_text(table, row.name);
    CHECK(table.find<T>(table.text(row.name)) == &row);
  }
}

static void read_everything(const Table& table) {
  find_each(table, table.sprites());
  find_each(table, table.sounds());
  find_each(table, table.animations());
  for (const Sprite& sprite : table.sprites()) read_text(table, sprite.image);
  for (const Sound& sound : table.sounds()) read_text(table, sound.file);
  for (const Animation& animation : table.animations()) read_steps(table, animation);
}

static void whatever_is_approved_can_be_read(const Bytes& original, unsigned seed) {
  std::mt19937 random(seed);
  auto any_word = [&] { return random() % (original.size() / 4) * 4; };
  int approved = 0;
  for (int round = 0; round < 100'000; round++) {
    Bytes block = original;
    for (int edits = 1 + random() % 3; edits > 0; edits--) {
      uint32_t value = random() % 2 ? any_word() : random() % 4;
      if (random() % 2) std::memcpy(&value, &original[any_word()], 4);
      std::memcpy(&block[any_word()], &value, 4);
    }

    auto verdict = verify(block);
    const std::string limited = verdict_under(block, just_enough);
    if (auto* table = std::get_if<Table>(&verdict)) {
      read_everything(*table);
      approved += block != original;
    } else {
      CHECK(limited == std::get<BadField>(verdict).message);
    }
  }

  CHECK(approved > 1000);
}

TEST(works_on_several_threads_at_once) {
  const Assets assets = sample();
  const Bytes original = baked_bytes(assets);
  std::vector<std::jthread> threads;
  for (unsigned seed = 0; seed < 4; seed++) {
    threads.emplace_back([&, seed] {
      for (int i = 0; i < 100; i++) CHECK(baked_bytes(assets) == original);
      whatever_is_approved_can_be_read(original, seed);
    });
  }
}

// Set to a number of allocations, after which the library's next ones fail.
static long allocations_left = -1;
static thread_local size_t bytes_asked_for = 0;

static bool has_memory(size_t size) {
  bytes_asked_for += size;
  return allocations_left < 0 || (allocations_left > 0 && allocations_left--);
}

static const baked_Allocator scarce_allocator{
    .allocate = [](size_t size) { return has_memory(size) ? std::malloc(size) : nullptr; },
    .allocate_zeros = [](size_t size) { return has_memory(size) ? std::calloc(1, size) : nullptr; },
    .resize = [](void* old, size_t size) { return has_memory(size) ? std::realloc(old, size) : nullptr; },
    .release = std::free,
};

// Has memory run out at each of a call's allocations in turn, and returns how many it needs. Until
// it gives its usual answer, it has to give `shortage`. The address sanitizer reports any leak.
static long allocations_needed(auto call, const auto& shortage) {
  const auto usual = call();
  for (long allowed = 0;; allowed++) {
    allocations_left = allowed;
    const auto answer = call();
    const long unused = std::exchange(allocations_left, -1);
    if (answer == usual) return allowed;
    CHECK(answer == shortage && unused == 0);
  }
}

static void bake_with_scarce_memory(const Assets& assets, const Limits& limits = {}) {
  auto bake = [&] { return outcome(assets, limits); };
  CHECK(allocations_needed(bake, Outcome("baking stopped: Memory")) > 0);
}

TEST(baking_survives_running_out_of_memory) {
  Assets good = sample();
  for (int i = 0; i < 5000; i++) good.add_sound(std::to_string(i), "x.ogg", 1);
  bake_with_scarce_memory(good);
  bake_with_scarce_memory(good, just_enough);
  bake_with_scarce_memory(the_walk(the_walk()));
  bake_with_scarce_memory(good, {.steps = 0, .plain_files = true});

  // Between them, these have every fault but that of being too large.
  Assets twins;
  for (int volume : {0, 1}) twins.add_sound("twin", "", volume);
  bake_with_scarce_memory(twins);
  for (const std::string& name : {"new"s, "hero"s, "bad\xff"s, std::string(100'000, 'n')}) {
    Assets misfiled = sample();
    misfiled.add_sound(name, "\xff", 1);
    bake_with_scarce_memory(misfiled);
    for (Kind kind : {Kind::sprite, Kind::sound, Kind::animation, Kind(3)}) {
      for (const std::string& target : {name, "hero"s, "nothing"s}) {
        Assets assets = sample();
        assets.add_animation(name, {{kind, target, 1}});
        bake_with_scarce_memory(assets);
      }
    }
  }
}

// A good block is approved with no memory at all, and a bad one is refused however little there is.
static void verify_with_scarce_memory(const Bytes& block) {
  auto answer = [&] {
    auto verdict = verify(block);
    auto* bad = std::get_if<BadField>(&verdict);
    return bad ? bad->path + ": " + bad->message : "approved";
  };
  long needed = allocations_needed(answer, "memory: memory ran out while naming the bad field");
  CHECK(needed == 0 || answer() != "approved");
}

TEST(verifying_survives_running_out_of_memory) {
  verify_with_scarce_memory({});
  const Bytes original = baked_bytes(sample());
  for (size_t bit = 0; bit < original.size() * 8; bit++) {
    Bytes block = original;
    block[bit / 8] ^= std::byte{1} << bit % 8;
    verify_with_scarce_memory(block);
  }
}

TEST(verifying_under_limits_survives_running_out_of_memory) {
  const Bytes block = baked_bytes(the_walk());
  const auto shortage = "memory ran out while judging the limits";
  CHECK(allocations_needed([&] { return verdict_under(block, just_enough); }, shortage) == 2);

  // With both of those allocations, it finds the field and then can't name it.
  Limits too_few = just_enough;
  too_few.steps = 7;
  for (long allowed : {0, 1, 2}) {
    allocations_left = allowed;
    const BadField bad = std::get<BadField>(verify(block, too_few));
    allocations_left = -1;
    CHECK(bad.path == "memory");
    CHECK(bad.message == (allowed < 2 ? shortage : "memory ran out while naming the bad field"));
  }
}

// Empty animations with short names have the most to keep for each byte.
TEST(limits_take_no_more_memory_than_the_block) {
  for (int count : {0, 1, 2, 5, 33, 1025, 70'000}) {
    Assets assets;
    for (int i = 0; i < count; i++) assets.add_animation(std::to_string(i), {});
    const Bytes block = baked_bytes(assets);
    bytes_asked_for = 0;
    CHECK(verdict_under(block, just_enough) == "approved" && bytes_asked_for <= block.size());
  }
}

// Set to a number of calls of `new`, after which the next one throws.
static thread_local long news_left = -1;

void* operator new(size_t size) {
  if (news_left >= 0 && news_left-- == 0) throw std::bad_alloc();
  return std::malloc(size);
}
// If these are inlined, gcc warns that `free` doesn't match `new`.
[[gnu::noinline]] void operator delete(void* memory) noexcept { std::free(memory); }
[[gnu::noinline]] void operator delete(void* memory, size_t size) noexcept {
  if (memory) explicit_bzero(memory, size);  // The sanitizer doesn't see the library's own reads.
  std::free(memory);
}

static bool throws_after(long allowed, auto call) {
  news_left = allowed;
  try {
    call();
  } catch (const std::bad_alloc&) {
    return true;
  }

  news_left = -1;
  return false;
}

// Makes drawn calls that throw at a drawn allocation, and compares each later bake with that of
// assets that were only given the calls that returned.
TEST(a_call_that_throws_has_no_effect_on_a_later_bake) {
  std::mt19937 random(1);
  int throws = 0;
  for (int round = 0; round < 200; round++) {
    Assets assets = just_the_hero(), expected = just_the_hero();
    for (int calls = 0; calls < 30; calls++) {
      const std::string name = std::string(random() % 30, 'n') + std::to_string(random() % 20);
      std::vector<NamedStep> steps(random() % 4, {Kind::sprite, "hero", 1});
      if (!steps.empty() && random() % 5 == 0) steps[random() % steps.size()].kind = Kind(7);
      auto call = [&, action = random() % 5](Assets& to) {
        if (action == 0) to.add_sprite(name, name, 0, 0, 1, 1);
        if (action == 1) to.add_sound(name, name, 1);
        if (action == 2) to.add_animation(name, steps);
        if (action == 3) to = Assets(std::move(to));
        if (action == 4) to.bake();
      };

      if (throws_after(random() % 6, [&] { call(assets); })) {
        throws++;
      } else {
        call(expected);
      }
      CHECK(outcome(assets) == outcome(expected));
    }
  }

  CHECK(throws > 1000);
}

TEST(does_not_refuse_an_animation_that_was_never_added) {
  const Bytes hero = baked_bytes(just_the_hero());
  for (long allowed = 0;; allowed++) {
    Assets assets = just_the_hero();
    auto add = [&] {
      assets.add_animation("an animation with a long name", {{Kind::sprite, "hero", 1}, {Kind(7), "", 1}});
    };
    if (throws_after(allowed, add)) {
      CHECK(std::holds_alternative<Block>(assets.bake()) && baked_bytes(assets) == hero);
      continue;
    }

    CHECK(allowed > 0 && hero.size() == 140);
    CHECK(refusal(assets) ==
          R"(step 1 of "an animation with a long name" isn't for a sprite, a sound or an animation)");
    return;
  }
}

TEST(keeps_its_assets_if_a_move_throws) {
  const Outcome hero = outcome(just_the_hero());
  for (long allowed = 0;; allowed++) {
    Assets from = just_the_hero();
    std::optional<Assets> to;
    throws_after(allowed, [&] { to.emplace(std::move(from)); });
    CHECK(outcome(to ? *to : from) == hero);
    if (to) return;
  }
}

int main() {
  baked_use_allocator(&scarce_allocator);
  for (const Test& test : all_tests) {
    std::fprintf(stderr, "%s\n", test.name);  // So a sanitizer's report follows its test's name.
    test.run();
  }
}
