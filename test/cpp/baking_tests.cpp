// Which assets are baked, which are skipped as repeats, and which refusal comes first.
#include "support.hpp"

TEST(refuses_bad_assets) {
  Assets cyclic = sample(), misnamed = sample(), misfiled = sample();
  cyclic.add_animation("loop", {{Kind::sprite, "hero", 1}, {Kind::animation, "loop", 1}});
  CHECK(refusal(cyclic) == "step 1 of \"loop\" makes that animation contain itself");
  misnamed.add_sound("bad\xff", "x", 1);
  CHECK(refusal(misnamed) == "the name \"bad\\xff\" isn't UTF-8, or has a zero byte");
  misfiled.add_sound("beep", "x\0y"sv, 1);
  CHECK(refusal(misfiled) == "the file of \"beep\" isn't UTF-8, or has a zero byte");
}

// The C interface has one byte for a kind, so 256, 257 and 258 could pass for the real ones.
TEST(refuses_a_step_of_an_unknown_kind) {
  for (uint32_t kind : {3u, 7u, 255u, 256u, 257u, 258u, 0x1'0000u, 0x8000'0000u, 0xffff'ffffu}) {
    for (auto target : {"hero", "thud", "walk", "nothing"}) {
      Assets assets = sample();
      assets.add_animation("odd", {{Kind::sprite, "hero", 1}, {Kind(kind), target, 1}});
      CHECK(refusal(assets) == "step 1 of \"odd\" isn't for a sprite, a sound or an animation");
    }
  }

  for (auto names : {"ab"sv, "ba"sv}) {
    Assets assets;
    for (char name : names) assets.add_animation({&name, 1}, {{Kind(9), "", 0}, {Kind(3), "", 0}});
    CHECK(refusal(assets) == "step 0 of \"a\" isn't for a sprite, a sound or an animation");
  }

  Assets misnamed;
  misnamed.add_animation("bad\xff", {{Kind(3), "", 0}});
  CHECK(refusal(misnamed) == "the name \"bad\\xff\" isn't UTF-8, or has a zero byte");
}

TEST(skips_a_repeat) {
  const Bytes once = baked_bytes(the_walk());
  Assets assets = the_walk();
  assets.add_sound("step", "step.ogg", 80);
  CHECK(once.size() == 392 && baked_bytes(assets) == once);
  CHECK(baked_bytes(the_walk(the_walk(the_walk()))) == once);

  assets = the_walk(the_walk());
  CHECK(baked_bytes(assets, just_enough) == once);
  CHECK(refusal(assets, {.volume = 79}) == R"(the volume of "step" goes over the volume limit of 79)");
  assets.add_sound("left!", "step.ogg", 80);
  assets.add_sound("left!", "step.ogg", 79);
  CHECK(refusal(assets) == R"(two assets are named "left!")");
  for (auto name : {"right", "walk"}) assets.add_sound(name, "step.ogg", 80);
  CHECK(refusal(assets) == R"(two assets are named "right")");
}

static std::string refusal_of_two(const std::vector<NamedStep>& a, const std::vector<NamedStep>& b) {
  Assets assets;
  assets.add_animation("z", a);
  assets.add_animation("z", b);
  return refusal(assets);
}

// The library isn't shown such a step, so it may take the animation for a repeat.
TEST(skipping_a_repeat_hides_no_step_of_an_unknown_kind) {
  const std::vector<NamedStep> odd{{Kind(7), "", 0}}, other{{Kind::sprite, "p", 0}};
  const auto message = R"(step 0 of "z" isn't for a sprite, a sound or an animation)";
  CHECK(refusal_of_two(odd, odd) == message);
  CHECK(refusal_of_two({}, odd) == message && refusal_of_two(odd, {}) == message);
  CHECK(refusal_of_two(other, odd) == R"(two assets are named "z")");
  CHECK(refusal_of_two(odd, other) == R"(two assets are named "z")");
}

TEST(animations_that_differ_only_from_an_unknown_kind_on_do_not_clash) {
  CHECK(refusal_of_two({{Kind(7), "", 0}, {Kind::sprite, "p", 0}},
                       {{Kind(9), "", 0}, {Kind::sound, "q", 0}}) ==
        R"(step 0 of "z" isn't for a sprite, a sound or an animation)");
}

TEST(another_fault_comes_ahead_of_an_unknown_kind_unless_it_is_in_a_later_step) {
  const NamedStep gone{Kind::sprite, "gone", 0}, odd{Kind(7), "", 0};
  Assets before, after, elsewhere;
  before.add_animation("z", {gone, odd});
  CHECK(refusal(before) == R"(step 0 of "z" names an asset that doesn't exist)");
  after.add_animation("z", {odd, gone});
  CHECK(refusal(after) == R"(step 0 of "z" isn't for a sprite, a sound or an animation)");
  elsewhere.add_animation("a", {odd});
  elsewhere.add_animation("z", {{Kind::animation, "z", 0}});
  CHECK(refusal(elsewhere, {.steps = -1}) == R"(step 0 of "z" makes that animation contain itself)");
}

TEST(an_animation_with_a_step_of_an_unknown_kind_can_still_be_named_by_a_step) {
  Assets assets;
  assets.add_animation("a", {{Kind::animation, "z", 0}});
  assets.add_animation("z", {{Kind(7), "", 0}});
  CHECK(refusal(assets) == R"(step 0 of "z" isn't for a sprite, a sound or an animation)");
}

TEST(a_move_takes_a_step_of_an_unknown_kind_with_it) {
  Assets from;
  from.add_animation("z", {{Kind(7), "", 0}});
  const Assets to = std::move(from);
  CHECK(refusal(to) == R"(step 0 of "z" isn't for a sprite, a sound or an animation)");
  CHECK(baked_bytes(from) == baked_bytes(Assets()));
}
