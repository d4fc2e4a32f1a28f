// The types that decide what a game may pass to the calls in baked_table.hpp and baked_assets.hpp.
// Those include this, and a game never needs to name anything in it.
#pragma once

#include <concepts>
#include <cstdint>
#include <ranges>
#include <string>
#include <string_view>
#include <type_traits>

namespace baked::detail {

// A number has to be whole, so that a fraction is never dropped unseen. That's an integer of any
// width, or something that converts to one, such as an enum or a game's own class. A unary plus turns
// any of those into a built-in number, and of the built-in numbers only an integer has a `~`.
template <class T>
concept Whole = std::is_convertible_v<const T&, uint32_t> && requires(const T& number) { ~+number; };

// A limit's number. It's kept as it was given, so that one that's out of range can be refused. One
// that doesn't fit even here is kept as the nearest that does, which is out of range too.
class LimitNumber {
 public:
  template <Whole T> constexpr LimitNumber(const T& number) {
    const auto integer = +number;
    // The builtin stores an exact sum, and says if it didn't fit. So adding 0 is a checked conversion.
    // Unlike std::in_range, it always takes a 128-bit integer.
    if (__builtin_add_overflow(integer, 0, &number_)) number_ = integer > 0 ? INT64_MAX : INT64_MIN;
  }
  constexpr operator int64_t() const { return number_; }

 private:
  int64_t number_ = 0;
};

// A number of an asset or a step. It wraps as a uint32_t does.
class AssetNumber {
 public:
  AssetNumber() = default;
  constexpr AssetNumber(uint32_t number) : number_(number) {}
  // C++ won't chain a class's own conversion with the one above.
  template <Whole T> requires std::is_class_v<T>
  constexpr AssetNumber(const T& number) : number_(number) {}
  template <std::convertible_to<uint32_t> T> requires(!Whole<T>)
  AssetNumber(const T&) = delete;  // Round it first.
  constexpr operator uint32_t() const { return number_; }

  template <Whole T> AssetNumber& operator+=(T other) { return *this = number_ + other; }
  template <Whole T> AssetNumber& operator-=(T other) { return *this = number_ - other; }
  template <Whole T> AssetNumber& operator*=(T other) { return *this = number_ * other; }
  template <Whole T> AssetNumber& operator/=(T other) { return *this = number_ / other; }

 private:
  uint32_t number_ = 0;
};

// A step's own copy of an asset's name. Unlike a plain string, it takes a view with no cast.
struct Name : std::string {
  using std::string::string;
  template <std::convertible_to<std::string_view> T> Name(const T& text) : std::string(text) {}
};

// An argument that may take its bytes with it when the statement ends. That's any temporary but a
// span, or another type that says that it only borrows.
template <class T>
concept TemporaryOwner = !std::is_lvalue_reference_v<T> && !std::ranges::borrowed_range<T>;

struct TemporaryOwnerInBraces { template <TemporaryOwner T> TemporaryOwnerInBraces(T&&); };

}  // namespace baked::detail
