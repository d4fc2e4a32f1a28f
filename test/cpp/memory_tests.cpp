// What happens when the library runs out of memory.
#include "scarce_memory.hpp"
#include "support.hpp"

// Has memory run out at each of a call's allocations in turn, and returns how many it needs. Until
// it gives its usual answer, it has to give `shortage`. The address sanitizer reports any leak.
static long allocations_needed(auto call, const auto& shortage) {
  const auto usual = call();
  for (long allowed = 0;; allowed++) {
    allocations_left = allowed;
    const auto answer = call();
    const long unused = std::exchange(allocations_left, -1);
    if (answer == usual) return allowed;
    CHECK(answer == shortage && unused == 0);
  }
}

static void bake_with_scarce_memory(const Assets& assets, const Limits& limits = {}) {
  auto bake = [&] { return outcome(assets, limits); };
  CHECK(allocations_needed(bake, Outcome("baking stopped: Memory")) > 0);
}

TEST(baking_survives_running_out_of_memory) {
  Assets good = sample();
  for (int i = 0; i < 5000; i++) good.add_sound(std::to_string(i), "x.ogg", 1);
  bake_with_scarce_memory(good);
  bake_with_scarce_memory(good, just_enough);
  bake_with_scarce_memory(the_walk(the_walk()));
  bake_with_scarce_memory(good, {.steps = 0, .plain_files = true});

  // Between them, these have every fault but that of being too large.
  Assets twins;
  for (int volume : {0, 1}) twins.add_sound("twin", "", volume);
  bake_with_scarce_memory(twins);
  for (const std::string& name : {"new"s, "hero"s, "bad\xff"s, std::string(100'000, 'n')}) {
    Assets misfiled = sample();
    misfiled.add_sound(name, "\xff", 1);
    bake_with_scarce_memory(misfiled);
    for (Kind kind : {Kind::sprite, Kind::sound, Kind::animation, Kind(3)}) {
      for (const std::string& target : {name, "hero"s, "nothing"s}) {
        Assets assets = sample();
        assets.add_animation(name, {{kind, target, 1}});
        bake_with_scarce_memory(assets);
      }
    }
  }
}

// A good block is approved with no memory at all, and a bad one is refused however little there is.
static void verify_with_scarce_memory(const Bytes& block) {
  auto answer = [&] {
    auto verdict = verify(block);
    auto* bad = std::get_if<BadField>(&verdict);
    return bad ? bad->path + ": " + bad->message : "approved";
  };
  long needed = allocations_needed(answer, "memory: memory ran out while naming the bad field");
  CHECK(needed == 0 || answer() != "approved");
}

TEST(verifying_survives_running_out_of_memory) {
  verify_with_scarce_memory({});
  const Bytes original = baked_bytes(sample());
  for (size_t bit = 0; bit < original.size() * 8; bit++) {
    Bytes block = original;
    block[bit / 8] ^= std::byte{1} << bit % 8;
    verify_with_scarce_memory(block);
  }
}

TEST(verifying_under_limits_survives_running_out_of_memory) {
  const Bytes block = baked_bytes(the_walk());
  const auto shortage = "memory ran out while judging the limits";
  CHECK(allocations_needed([&] { return verdict_under(block, just_enough); }, shortage) == 2);

  // With both of those allocations, it finds the field and then can't name it.
  Limits too_few = just_enough;
  too_few.steps = 7;
  for (long allowed : {0, 1, 2}) {
    allocations_left = allowed;
    const BadField bad = std::get<BadField>(verify(block, too_few));
    allocations_left = -1;
    CHECK(bad.path == "memory");
    CHECK(bad.message == (allowed < 2 ? shortage : "memory ran out while naming the bad field"));
  }
}

// Empty animations with short names have the most to keep for each byte.
TEST(limits_take_no_more_memory_than_the_block) {
  for (int count : {0, 1, 2, 5, 33, 1025, 70'000}) {
    Assets assets;
    for (int i = 0; i < count; i++) assets.add_animation(std::to_string(i), {});
    const Bytes block = baked_bytes(assets);
    bytes_asked_for = 0;
    CHECK(verdict_under(block, just_enough) == "approved" && bytes_asked_for <= block.size());
  }
}
