// A damaged block is refused, or else all of it can be read.
#include <cstring>
#include <random>
#include <thread>

#include "support.hpp"

TEST(refuses_an_empty_or_misaligned_block) {
  CHECK(std::get<BadField>(verify({})).path == "header.magic");
  Bytes shifted = baked_bytes(sample());
  shifted.insert(shifted.begin(), 2, std::byte{0});
  CHECK(std::get<BadField>(verify(std::span(shifted).subspan(2))).path == "address");
  CHECK(std::get<BadField>(verify({}, {.depth = 1})).path == "header.magic");
  CHECK(std::get<BadField>(verify(std::span(shifted).subspan(2), {.depth = 1})).path == "address");
}

template <class T> static bool is_one_of(std::span<const T> rows, const T* record) {
  return std::any_of(rows.begin(), rows.end(), [&](const T& row) { return &row == record; });
}

// Touches all that a game could, with no checks of its own. A cycle would overflow the stack.
static void read_text(const Table& table, Offset<String> string) {
  CHECK(std::strlen(table.text(string).data()) == table.text(string).size());
}

static void read_steps(const Table& table, const Animation& animation) {
  for (const Step& step : table.steps(animation)) {
    auto* inner = table.target<Animation>(step);
    CHECK(is_one_of(table.sprites(), table.target<Sprite>(step)) ||
          is_one_of(table.sounds(), table.target<Sound>(step)) ||
          is_one_of(table.animations(), inner));
    if (inner) read_steps(table, *inner);
  }
}

template <class T> static void find_each(const Table& table, std::span<const T> rows) {
  for (const T& row : rows) {
    read_text(table, row.name);
    CHECK(table.find<T>(table.text(row.name)) == &row);
  }
}

static void read_everything(const Table& table) {
  find_each(table, table.sprites());
  find_each(table, table.sounds());
  find_each(table, table.animations());
  for (const Sprite& sprite : table.sprites()) read_text(table, sprite.image);
  for (const Sound& sound : table.sounds()) read_text(table, sound.file);
  for (const Animation& animation : table.animations()) read_steps(table, animation);
}

static void whatever_is_approved_can_be_read(const Bytes& original, unsigned seed) {
  std::mt19937 random(seed);
  auto any_word = [&] { return random() % (original.size() / 4) * 4; };
  int approved = 0;
  for (int round = 0; round < 100'000; round++) {
    Bytes block = original;
    for (int edits = 1 + random() % 3; edits > 0; edits--) {
      uint32_t value = random() % 2 ? any_word() : random() % 4;
      if (random() % 2) std::memcpy(&value, &original[any_word()], 4);
      std::memcpy(&block[any_word()], &value, 4);
    }

    auto verdict = verify(block);
    const std::string limited = verdict_under(block, just_enough);
    if (auto* table = std::get_if<Table>(&verdict)) {
      read_everything(*table);
      approved += block != original;
    } else {
      CHECK(limited == std::get<BadField>(verdict).message);
    }
  }

  CHECK(approved > 1000);
}

TEST(works_on_several_threads_at_once) {
  const Assets assets = sample();
  const Bytes original = baked_bytes(assets);
  std::vector<std::jthread> threads;
  for (unsigned seed = 0; seed < 4; seed++) {
    threads.emplace_back([&, seed] {
      for (int i = 0; i < 100; i++) CHECK(baked_bytes(assets) == original);
      whatever_is_approved_can_be_read(original, seed);
    });
  }
}

TEST(a_damaged_number_is_approved_unless_it_breaks_a_limit) {
  Bytes block = baked_bytes(the_walk());
  block[283] ^= std::byte{0x80};
  const Table table = std::get<Table>(verify(block));
  CHECK(table.steps(*table.find<Animation>("stride"))[0].hold_ms == 2'147'483'768);
  CHECK(verdict_under(block, {.duration = 60'000}) ==
        "animations[0].steps[0].hold_ms goes over the duration limit of 60000");
}
