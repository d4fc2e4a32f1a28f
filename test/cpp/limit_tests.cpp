// Verifying and baking under limits, and limits that are out of range.
#include <array>

#include "support.hpp"

TEST(verifies_under_each_limit) {
  const Bytes block = baked_bytes(the_walk());
  CHECK(std::get<Table>(verify(block, just_enough)).find<Sprite>("right")->x == 16);
  for (const auto& [limits, message] : std::initializer_list<std::pair<Limits, std::string_view>>{
           {{}, "approved"},
           {{.width = 31}, "sprites[1].width goes over the width limit of 31"},
           {{.height = 23}, "sprites[0].height goes over the height limit of 23"},
           {{.volume = 79}, "sounds[0].volume goes over the volume limit of 79"},
           {{.depth = 0}, "animations[1].steps[0].target goes over the depth limit of 0"},
           {{.steps = 7}, "animations[1].steps[1].target goes over the steps limit of 7"},
           {{.duration = 480}, "animations[1].steps[1].hold_ms goes over the duration limit of 480"},
       }) {
    CHECK(verdict_under(block, limits) == message);
  }

  Assets hostile;
  hostile.add_sprite("far", "../../etc/passwd", 0xffff'ffff, 0, 1, 1);
  const Bytes far = baked_bytes(hostile);
  CHECK(verdict_under(far, {}) == "approved");
  CHECK(verdict_under(far, {.plain_files = true}) == "sprites[0].image isn't a plain file name");
  CHECK(verdict_under(far, {.width = 0xffff'ffff}) ==
        "sprites[0].width goes over the width limit of 4294967295");

  Bytes damaged = block;
  damaged[damaged.size() - 8] = std::byte{3};
  CHECK(verdict_under(damaged, {.width = 0}) == "index[4].kind isn't a kind of asset");
}

TEST(bakes_under_limits) {
  Assets assets = the_walk();
  CHECK(baked_bytes(assets, just_enough) == baked_bytes(assets));
  CHECK(refusal(assets, {.volume = 79, .depth = 0}) ==
        R"(the volume of "step" goes over the volume limit of 79)");
  CHECK(refusal(assets, {.steps = 7}) == R"(step 1 of "walk" goes over the steps limit of 7)");

  assets.add_animation("z", {{Kind(7), "left", 0}});
  CHECK(refusal(assets, {.width = 0}) == R"(step 0 of "z" isn't for a sprite, a sound or an animation)");
}

static void check_out_of_range(const Assets& assets, const Limits& limits, const std::string& path) {
  const std::string message = path + " isn't from 0 to 4294967295";
  const Bytes block = baked_bytes(assets);
  CHECK(verdict_under(block, limits) == message && refusal(assets, limits) == message);
  CHECK(std::get<BadField>(verify(block, limits)).path == path);
}

TEST(refuses_a_duration_limit_that_is_out_of_range) {
  const int budget = 1000, spent = 1001;
  check_out_of_range(the_walk(), {.duration = budget - spent}, "limits.duration");
  check_out_of_range(the_walk(), {.duration = 5'000'000'000}, "limits.duration");
  Limits earlier = just_enough;
  earlier.duration = -1;
  check_out_of_range(the_walk(), earlier, "limits.duration");

  const Bytes block = baked_bytes(the_walk());
  CHECK(verdict_under(block, {.duration = int64_t{499}}) ==
        "animations[1].steps[1].hold_ms goes over the duration limit of 499");
  CHECK(verdict_under(block, {.duration = 500}) == "approved");
  CHECK(verdict_under(block, {.duration = int64_t{4'294'967'295}}) == "approved");
  CHECK(verdict_under(block, {.duration = std::nullopt}) == "approved");
}

TEST(a_bad_limit_comes_after_other_refusals_and_ahead_of_a_field_that_is_over) {
  const Limits limits{.volume = 79, .steps = 4'294'967'296, .duration = -1};
  check_out_of_range(the_walk(), limits, "limits.steps");
  check_out_of_range(Assets(), limits, "limits.steps");
  Assets misfiled;
  misfiled.add_sound("s", "../s.ogg", 1);
  check_out_of_range(misfiled, {.depth = -1, .plain_files = true}, "limits.depth");

  const Bytes block = baked_bytes(the_walk());
  CHECK(std::get<BadField>(verify(std::span(block).first(388), limits)).path == "header.size");
  CHECK(std::get<BadField>(verify(std::span(block).subspan(2), limits)).path == "address");
  Assets gone, odd;
  gone.add_animation("z", {{Kind::sprite, "gone", 0}});
  CHECK(refusal(gone, limits) == R"(step 0 of "z" names an asset that doesn't exist)");
  odd.add_animation("z", {{Kind(7), "", 0}});
  CHECK(refusal(odd, limits) == R"(step 0 of "z" isn't for a sprite, a sound or an animation)");
}

using Limit = decltype(Limits::width);

// The limits that are numbers, in the order that a bad one is reported.
static const std::pair<std::string, Limit Limits::*> number_limits[] = {
    {"width", &Limits::width}, {"height", &Limits::height}, {"volume", &Limits::volume},
    {"depth", &Limits::depth}, {"steps", &Limits::steps},   {"duration", &Limits::duration},
};

// The ways in which a game can give a limit its number.
template <class T> static std::array<Limit, 6> ways_to_set_a_limit(T number) {
  std::array<Limit, 6> limits{number, std::optional<T>(number), 1, 1, 1, 1};
  limits[2] = number;
  limits[3] = std::optional<T>(number);
  limits[4].emplace(number);
  *limits[5] = number;
  return limits;
}

// A limit that's in range has to act just as that uint32_t does.
static void check_limit(const Limit& given, std::optional<uint32_t> in_range) {
  static const Assets assets = the_walk();
  static const Bytes block = baked_bytes(assets);
  for (const auto& [name, limit] : number_limits) {
    Limits limits, plain;
    limits.*limit = given;
    plain.*limit = in_range;
    if (!in_range) {
      check_out_of_range(assets, limits, "limits." + name);
    } else if (const std::string verdict = verdict_under(block, limits); verdict == "approved") {
      CHECK(*in_range >= *(just_enough.*limit) && baked_bytes(assets, limits) == block);
    } else {
      CHECK(verdict.ends_with(name + " limit of " + std::to_string(*in_range)));
      CHECK(refusal(assets, limits) == refusal(assets, plain));
    }
  }
}

// Tries a type's numbers on both sides of each power of two, and of each one's negative.
template <class T> static void check_limits_of() {
  for (size_t bit = 0; bit < sizeof(T) * 8; bit++) {
    const __uint128_t power = __uint128_t{1} << bit;
    for (__uint128_t bits : {power - 1, power, -power, ~power}) {
      const T number = static_cast<T>(bits);
      std::optional<uint32_t> in_range;
      if (static_cast<__uint128_t>(number) <= 4'294'967'295) in_range = number;
      for (const auto& given : ways_to_set_a_limit(number)) check_limit(given, in_range);
    }
  }
}

TEST(a_limit_is_applied_as_given_or_refused) {
  check_limits_of<int8_t>(), check_limits_of<uint8_t>();
  check_limits_of<int16_t>(), check_limits_of<uint16_t>();
  check_limits_of<int32_t>(), check_limits_of<uint32_t>();
  check_limits_of<int64_t>(), check_limits_of<uint64_t>();
  check_limits_of<__int128_t>(), check_limits_of<__uint128_t>();
  check_limits_of<Budget>();
}

TEST(reports_the_first_of_several_bad_limits) {
  for (unsigned bad = 1; bad < 64; bad++) {
    Limits limits;
    for (int i = 0; i < 6; i++) limits.*number_limits[i].second = (bad >> i & 1) ? -1 : 0;
    check_out_of_range(the_walk(), limits, "limits." + number_limits[std::countr_zero(bad)].first);
  }
}

TEST(a_limit_reads_back_as_it_was_given) {
  Limits limits{.duration = 5'000'000'000};
  CHECK(*limits.duration == 5'000'000'000);

  const Bytes block = baked_bytes(the_walk());
  limits.duration = 500;
  limits.duration = *limits.duration - 1;
  CHECK(*limits.duration == 499);
  CHECK(verdict_under(block, limits) ==
        "animations[1].steps[1].hold_ms goes over the duration limit of 499");

  // This has wrapped before the library sees it.
  const uint32_t budget = 1000, spent = 1001;
  CHECK(verdict_under(block, {.duration = budget - spent}) == "approved");
}

TEST(no_limit_bounds_the_length_of_a_text) {
  const Limits limits{.width = 4096, .height = 4096, .volume = 100, .depth = 8, .steps = 10'000,
                      .duration = 60'000, .plain_files = true};
  Assets assets;
  assets.add_sound("s", std::string(1'000'000, 'f'), 100);
  const Bytes block = baked_bytes(assets, limits);
  CHECK(block.size() == 1'000'116 && verdict_under(block, limits) == "approved");
}
