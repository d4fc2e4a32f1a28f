// What happens when `new` throws in the headers.
#include <random>

#include "scarce_memory.hpp"
#include "support.hpp"

static bool throws_after(long allowed, auto call) {
  news_left = allowed;
  try {
    call();
  } catch (const std::bad_alloc&) {
    return true;
  }

  news_left = -1;
  return false;
}

// Makes drawn calls that throw at a drawn allocation, and compares each later bake with that of
// assets that were only given the calls that returned.
TEST(a_call_that_throws_has_no_effect_on_a_later_bake) {
  std::mt19937 random(1);
  int throws = 0;
  for (int round = 0; round < 200; round++) {
    Assets assets = just_the_hero(), expected = just_the_hero();
    for (int calls = 0; calls < 30; calls++) {
      const std::string name = std::string(random() % 30, 'n') + std::to_string(random() % 20);
      std::vector<NamedStep> steps(random() % 4, {Kind::sprite, "hero", 1});
      if (!steps.empty() && random() % 5 == 0) steps[random() % steps.size()].kind = Kind(7);
      auto call = [&, action = random() % 5](Assets& to) {
        if (action == 0) to.add_sprite(name, name, 0, 0, 1, 1);
        if (action == 1) to.add_sound(name, name, 1);
        if (action == 2) to.add_animation(name, steps);
        if (action == 3) to = Assets(std::move(to));
        if (action == 4) to.bake();
      };

      if (throws_after(random() % 6, [&] { call(assets); })) {
        throws++;
      } else {
        call(expected);
      }
      CHECK(outcome(assets) == outcome(expected));
    }
  }

  CHECK(throws > 1000);
}

TEST(does_not_refuse_an_animation_that_was_never_added) {
  const Bytes hero = baked_bytes(just_the_hero());
  for (long allowed = 0;; allowed++) {
    Assets assets = just_the_hero();
    auto add = [&] {
      assets.add_animation("an animation with a long name", {{Kind::sprite, "hero", 1}, {Kind(7), "", 1}});
    };
    if (throws_after(allowed, add)) {
      CHECK(std::holds_alternative<Block>(assets.bake()) && baked_bytes(assets) == hero);
      continue;
    }

    CHECK(allowed > 0 && hero.size() == 140);
    CHECK(refusal(assets) ==
          R"(step 1 of "an animation with a long name" isn't for a sprite, a sound or an animation)");
    return;
  }
}

TEST(keeps_its_assets_if_a_move_throws) {
  const Outcome hero = outcome(just_the_hero());
  for (long allowed = 0;; allowed++) {
    Assets from = just_the_hero();
    std::optional<Assets> to;
    throws_after(allowed, [&] { to.emplace(std::move(from)); });
    CHECK(outcome(to ? *to : from) == hero);
    if (to) return;
  }
}
