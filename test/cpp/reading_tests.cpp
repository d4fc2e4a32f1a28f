// What a Table gives for its own records, and for any others.
#include "support.hpp"

TEST(reads_a_baked_block_in_place) {
  Block block = std::get<Block>(sample().bake());
  Table table = std::get<Table>(verify(block.bytes()));
  const Sprite* hero = table.find<Sprite>("hero");
  CHECK(hero && hero->x == 1 && hero->y == 2 && hero->width == 3 && hero->height == 4);
  CHECK(table.text(hero->image).data() == table.text(table.find<Sprite>("é")->image).data());
  CHECK(table.find<Sound>("thud")->volume == 80);
  CHECK(!table.find<Sound>("hero") && !table.find<Sprite>("her") && !table.find<Sprite>("\xff"));

  auto steps = table.steps(*table.find<Animation>("intro"));
  CHECK(steps.size() == 2 && steps[0].hold_ms == 5 && !table.target<Sprite>(steps[0]));
  CHECK(table.target<Animation>(steps[0]) == table.find<Animation>("walk"));

  Bytes empty = baked_bytes(Assets());
  CHECK(!std::get<Table>(verify(empty)).find<Sprite>(""));
}

static bool is_empty_c_string(std::string_view text) {
  return text.empty() && text.data() && text.data()[0] == 0;
}

TEST(does_not_follow_another_tables_offsets) {
  const Bytes hero_block = baked_bytes(just_the_hero()), walk_block = baked_bytes(the_walk());
  const Table hero = std::get<Table>(verify(hero_block)), walk = std::get<Table>(verify(walk_block));
  const auto file = walk.find<Sound>("step")->file, name = walk.find<Sprite>("right")->name;
  CHECK(file.bytes == 100 && is_empty_c_string(hero.text(file)));
  CHECK(name.bytes == 84 && is_empty_c_string(hero.text(name)));
  const Animation& stride = *walk.find<Animation>("stride");
  CHECK(hero.steps(stride).empty() && !hero.target<Sprite>(walk.steps(stride)[0]));

  // This offset happens to fit.
  const auto image = walk.find<Sprite>("left")->image;
  CHECK(image.bytes == 68 && hero.text(image) == "hero");
}

TEST(follows_a_copy_of_its_own_record_unless_it_was_changed) {
  const Bytes block = baked_bytes(the_walk());
  const Table table = std::get<Table>(verify(block));
  const Animation stride = *table.find<Animation>("stride");
  CHECK(table.steps(stride).size() == 3);
  CHECK(table.steps({stride.name, {stride.steps.bytes + 4}, 3}).empty());
  CHECK(table.steps({stride.name, stride.steps, 6}).empty());
  CHECK(table.steps({stride.name, stride.steps, 4'294'967'295}).empty());

  const Step step = table.steps(stride)[0];
  CHECK(table.target<Sprite>(step) == table.find<Sprite>("left"));
  CHECK(!table.target<Sprite>(Step{step.kind, step.target + 4, step.hold_ms}));
  CHECK(!table.target<Sound>(Step{Kind::sound, step.target, step.hold_ms}));
}

// Every number up to a little past a block's end, and those that could wrap to one in a sum, or when
// they're multiplied by a step's size.
static std::vector<uint32_t> numbers_to_try(uint32_t block_size) {
  std::vector<uint32_t> numbers;
  for (uint32_t n = 0; n < block_size + 30; n++) numbers.push_back(n);
  for (uint32_t wrap : {0x1555'5555u, 0x4000'0000u, 0x8000'0000u, 0xffff'ffffu - 30}) {
    for (uint32_t n = 0; n <= 30; n++) numbers.push_back(wrap + n);
  }

  return numbers;
}

template <class T> static const T* row_at(const Bytes& block, std::span<const T> rows, uint64_t offset) {
  for (const T& row : rows) {
    if (uint64_t(reinterpret_cast<const std::byte*>(&row) - block.data()) == offset) return &row;
  }

  return nullptr;
}

template <class T>
static void check_targets(const Bytes& block, const Table& table, std::span<const T> rows, uint32_t to) {
  for (Kind kind : {Kind::sprite, Kind::sound, Kind::animation, Kind(3), Kind(256)}) {
    const T* expected = kind == T::kind ? row_at(block, rows, to) : nullptr;
    CHECK(table.target<T>(Step{kind, to, 0}) == expected);
    CHECK(table.target<T>(IndexEntry{{0}, kind, to}) == expected);
  }
}

// Compares each kind of read with a search through all of the table's own records.
static void check_every_offset(const Assets& assets) {
  const Bytes block = baked_bytes(assets);
  const Table table = std::get<Table>(verify(block));
  const Header& header = *reinterpret_cast<const Header*>(block.data());
  auto rows = [&]<class T>(Extent<T> extent) {
    return std::span(reinterpret_cast<const T*>(block.data() + extent.offset.bytes), extent.count);
  };

  const std::vector<uint32_t> numbers = numbers_to_try(block.size());
  for (uint32_t offset : numbers) {
    const std::string_view text = table.text({offset});
    if (const String* string = row_at(block, rows(header.strings), offset)) {
      CHECK(text.data() == reinterpret_cast<const char*>(&block[string->text.bytes]));
      CHECK(text.size() == string->size);
    } else {
      CHECK(is_empty_c_string(text));
    }

    check_targets(block, table, table.sprites(), offset);
    check_targets(block, table, table.sounds(), offset);
    check_targets(block, table, table.animations(), offset);

    uint64_t whole_steps = 0;
    while (row_at(block, rows(header.steps), offset + whole_steps * sizeof(Step))) whole_steps++;
    for (uint32_t count : numbers) {
      const auto steps = table.steps({{0}, {offset}, count});
      CHECK(steps.size() == (count <= whole_steps ? count : 0));
      CHECK(steps.empty() || steps.data() == row_at(block, rows(header.steps), offset));
    }
  }
}

TEST(follows_just_the_offsets_of_its_own_records) {
  for (const Assets& assets :
       {Assets(), just_the_hero(), the_walk(), the_walk(just_the_hero()), sample()}) {
    check_every_offset(assets);
  }
}
