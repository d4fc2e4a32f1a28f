// Each name, file and target is baked as it was when it was given.
#include <random>

#include "support.hpp"

TEST(a_table_gives_each_text_as_it_is_stored) {
  const auto name = "a\n\x1b[2J"sv;
  Assets assets;
  assets.add_sprite(name, "../x.png", 0, 0, 1, 1);
  assets.add_animation("walk", {{Kind::sprite, name, 5}});
  const Bytes block = baked_bytes(assets);
  Table table = std::get<Table>(verify(block));
  const Sprite* sprite = table.find<Sprite>(name);
  CHECK(sprite && table.text(sprite->name) == name && table.text(sprite->image) == "../x.png");
}

// The ways in which an author can give a step its target.
static void (*const ways_to_add_a_step[])(std::vector<NamedStep>&, const std::string&) = {
    [](auto& steps, auto& text) { steps.push_back({Kind::sound, text, 1}); },
    [](auto& steps, auto& text) { steps.push_back({Kind::sound, text.c_str(), 1}); },
    [](auto& steps, auto& text) { steps.push_back({Kind::sound, std::string(text), 1}); },
    [](auto& steps, auto& text) { steps.push_back({Kind::sound, std::string_view(text), 1}); },
    [](auto& steps, auto& text) { steps.push_back({Kind::sound, {text.data(), text.size()}, 1}); },
    [](auto& steps, auto& text) { steps.push_back({.kind = Kind::sound, .target = text, .hold_ms = 1}); },
    [](auto& steps, auto& text) { steps.emplace_back(Kind::sound, text, 1); },
    [](auto& steps, auto& text) { steps.emplace_back(Kind::sound, "", 1).target = text; },
    [](auto& steps, auto& text) { steps.emplace_back(Kind::sound, "", 1).target = std::string_view(text); },
    [](auto& steps, auto& text) {
      const NamedStep original{Kind::sound, text, 1};
      steps.push_back(original);
    },
};

// Every text comes from one variable, which is overwritten or freed as soon as it has been given.
TEST(bakes_what_each_text_said_when_it_was_given) {
  auto name = [](size_t n) { return std::string(1 + n * 5, 'a' + n); };
  std::mt19937 random(1);
  for (int round = 0; round < 300; round++) {
    Assets assets;
    auto text = std::make_unique<std::string>();
    auto give = [&](size_t n, auto use) {
      use(*text = name(n));
      std::ranges::fill(*text, '?');
      if (random() % 2) text = std::make_unique<std::string>();
    };

    for (size_t n = 0; n < 8; n++) give(n, [&](auto& given) { assets.add_sound(given, given, 1); });
    give(8, [&](auto& given) { assets.add_sprite(given, given, 0, 0, 1, 1); });
    std::vector<size_t> meant(random() % 20);
    std::vector<NamedStep> steps;
    for (size_t& n : meant) {
      auto add_step = ways_to_add_a_step[random() % std::size(ways_to_add_a_step)];
      give(n = random() % 8, [&](auto& given) { add_step(steps, given); });
    }
    give(9, [&](auto& given) { assets.add_animation(given, std::exchange(steps, {})); });

    const Bytes block = baked_bytes(assets);
    Table table = std::get<Table>(verify(block));
    CHECK(table.text(table.find<Sprite>(name(8))->image) == name(8));
    auto file_of = [&](const Step& step) { return table.text(table.target<Sound>(step)->file); };
    CHECK(std::ranges::equal(table.steps(*table.find<Animation>(name(9))), meant, {}, file_of, name));
  }
}

// Bakes three frames, and the animation `run` with these steps.
static Bytes the_run(const std::vector<NamedStep>& steps) {
  Assets assets;
  for (auto name : {"frame0", "frame1", "frame2"}) assets.add_sprite(name, "s.png", 0, 0, 1, 1);
  assets.add_animation("run", steps);
  return baked_bytes(assets);
}

TEST(bakes_steps_that_were_made_in_a_loop) {
  const Bytes block = the_run(
      {{Kind::sprite, "frame0", 100}, {Kind::sprite, "frame1", 100}, {Kind::sprite, "frame2", 100}});
  Table table = std::get<Table>(verify(block));
  std::string shown;
  for (const Step& step : table.steps(*table.find<Animation>("run"))) {
    shown += table.text(table.target<Sprite>(step)->name);
  }
  CHECK(block.size() == 312 && shown == "frame0frame1frame2");

  std::vector<NamedStep> of_temporaries, of_a_variable, of_views;
  std::string variable;
  for (int i = 0; i < 3; i++) {
    of_temporaries.push_back({Kind::sprite, "frame" + std::to_string(i), 100});
    variable = "frame" + std::to_string(i);
    of_a_variable.push_back({Kind::sprite, variable, 100});
    of_views.push_back({Kind::sprite, std::string_view(variable), 100});
  }

  CHECK(the_run(of_a_variable) == block);
  CHECK(the_run(of_views) == block);
  CHECK(the_run(of_temporaries) == block);
}
