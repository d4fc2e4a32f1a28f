// How a name is written in a refusal's message.
#include <random>

#include "support.hpp"

static std::string refusal_of_a_sprite(std::string_view name, std::string_view image = "a.png") {
  Assets assets;
  assets.add_sprite(name, image, 0, 0, 1, 1);
  return refusal(assets);
}

static std::string refusal_of_twins(std::string_view name) {
  Assets assets;
  assets.add_sprite(name, "a.png", 0, 0, 1, 1);
  assets.add_sound(name, "a.ogg", 1);
  return refusal(assets);
}

static std::string refusal_of_a_step(std::string_view name, Kind kind, std::string_view target) {
  Assets assets;
  assets.add_animation(name, {{kind, target, 1}});
  return refusal(assets);
}

TEST(a_name_cannot_cut_or_garble_a_message) {
  CHECK(refusal_of_a_sprite("he\0ro"sv) == R"(the name "he\x00ro" isn't UTF-8, or has a zero byte)");
  CHECK(refusal_of_a_sprite("\xc3\xa9\xe2\x82\x41\xff") ==
        R"(the name "é\xe2\x82A\xff" isn't UTF-8, or has a zero byte)");
  CHECK(refusal_of_twins("\x61\x22\x5c\x0a\xc2\x9b") == R"(two assets are named "a\"\\\x0a\xc2\x9b")");
  CHECK(refusal_of_a_step("a\tb", Kind(7), "") ==
        R"(step 0 of "a\x09b" isn't for a sprite, a sound or an animation)");
}

// Pieces of a name, and how each is shown. None starts with a byte that could finish another.
static const std::pair<std::string_view, std::string_view> pieces[] = {
    {" ~'{", " ~'{"}, {"x0a", "x0a"}, {"é音😀", "é音😀"}, {"\u00a0\ufffd", "\u00a0\ufffd"},
    {"\\", R"(\\)"}, {"\"", R"(\")"}, {"\n", R"(\x0a)"}, {"\x1f\x7f", R"(\x1f\x7f)"},
    {"\u0080\u009f", R"(\xc2\x80\xc2\x9f)"},
    // The rest can't be stored.
    {"\0"sv, R"(\x00)"}, {"\xff", R"(\xff)"}, {"é\xa9", R"(é\xa9)"}, {"\xc2", R"(\xc2)"},
    {"\xf0\x9f\x98", R"(\xf0\x9f\x98)"},          // Cut off
    {"\xc0\xa2", R"(\xc0\xa2)"},                  // An overlong quote
    {"\xed\xa0\x80", R"(\xed\xa0\x80)"},          // A surrogate
    {"\xf4\x90\x80\x80", R"(\xf4\x90\x80\x80)"},  // Past U+10FFFF
};
constexpr size_t storable_pieces = 9;

TEST(every_message_escapes_any_name) {
  std::mt19937 random(1);
  for (int round = 0; round < 2000; round++) {
    std::string name, shown;
    bool is_storable = true;
    for (int left = random() % 5; left > 0; left--) {
      const size_t i = random() % std::size(pieces);
      name += pieces[i].first;
      shown += pieces[i].second;
      is_storable &= i < storable_pieces;
    }

    const std::string quoted = '"' + shown + '"', step = "step 0 of " + quoted;
    const std::string is_bad = quoted + " isn't UTF-8, or has a zero byte";
    CHECK(refusal_of_twins(name) == "two assets are named " + quoted);
    if (!is_storable) {
      CHECK(refusal_of_a_sprite(name) == "the name " + is_bad);
      continue;
    }

    CHECK(refusal_of_a_sprite(name, "\xff") == "the file of " + is_bad);
    auto with_step = [&](Kind kind, std::string_view to) { return refusal_of_a_step(name, kind, to); };
    CHECK(with_step(Kind::sound, "nothing") == step + " names an asset that doesn't exist");
    CHECK(with_step(Kind::sound, name) == step + " names an asset of another kind");
    CHECK(with_step(Kind::animation, name) == step + " makes that animation contain itself");
    CHECK(with_step(Kind(7), name) == step + " isn't for a sprite, a sound or an animation");

    Assets limited;
    limited.add_sprite("dot", "a.png", 0, 0, 1, 1);
    limited.add_animation(name, {{Kind::sprite, "dot", 1}});
    CHECK(refusal(limited, {.steps = 0}) == step + " goes over the steps limit of 0");
    limited = Assets();
    limited.add_sound(name, "/", 1);
    CHECK(refusal(limited, {.plain_files = true}) ==
          "the file of " + quoted + " isn't a plain file name");
  }
}
