// Why comparing neighbors finds the first name that clashes, whatever the assets' order.

part of baking

spec fn clashes_at(sorted: [Asset], k: Int) -> Bool {
  0 < k < sorted.size and sorted[k - 1].name == sorted[k].name and sorted[k - 1] != sorted[k]
}

spec fn kinds_clash_at(sorted: [Asset], k: Int) -> Bool {
  clashes_at(sorted, k) and kind_of(sorted[k - 1]) != kind_of(sorted[k])
}

spec fn is_in_name_order(sorted: [Asset]) -> Bool {
  every k in 0..sorted.size {
    every j in 0..k { not (sorted[k].name < sorted[j].name) }
  }
}

// Whether `found` is the name of the first neighbors that clash among the first n assets, if any
// do.
spec fn is_first_clash_before(sorted: [Asset], n: Int, found: [u8]?) -> Bool {
  name = found else return every k in 1..n { not clashes_at(sorted, k) }
  any i in 1..n {
    clashes_at(sorted, i)
      and sorted[i].name == name
      and every k in 1..i { not clashes_at(sorted, k) }
  }
}

proof fn first_clash_of_kinds_is_least(sorted: [Asset], i: Int) {
  require is_in_name_order(sorted), kinds_clash_at(sorted, i)
  require every k in 1..i { not kinds_clash_at(sorted, k) }
  claim rules.has_clash(sorted) and rules.is_first_clash(sorted, sorted[i].name)

  clashes_are_adjacent(sorted)
}

proof fn first_clash_is_least(sorted: [Asset], found: [u8]?) {
  require is_in_name_order(sorted), is_first_clash_before(sorted, sorted.size, found)
  require every k in 1..sorted.size { not kinds_clash_at(sorted, k) }
  claim rules.has_clash(sorted) == (found is not none)
  claim if found is some(name) { rules.is_first_clash(sorted, name) }

  clashes_are_adjacent(sorted)
}

proof fn only_repeats_are_dropped(sorted: [Asset]) {
  require is_in_name_order(sorted), every k in 1..sorted.size { not clashes_at(sorted, k) }

  spec kept = sorted.deduped_by(asset => asset.name)
  claim rules.have_same_members(kept, sorted)
  claim kept.strictly_sorted((a, b) => a.name < b.name)

  decreases sorted.size

  if sorted.size > 0 { only_repeats_are_dropped(sorted[..sorted.size - 1]) }
}

proof fn clashes_are_adjacent(sorted: [Asset]) {
  require is_in_name_order(sorted)
  claim every asset in sorted {
    if rules.is_clash(sorted, asset.name) {
      any k in 1..sorted.size { clashes_at(sorted, k) and sorted[k].name == asset.name }
    }
  }

  claim every asset in sorted {
    if rules.is_clash_of_kinds(sorted, asset.name) {
      any k in 1..sorted.size { kinds_clash_at(sorted, k) and sorted[k].name == asset.name }
    }
  }

  prove every j in 0..sorted.size {
    every i in 0..j {
      if sorted[i].name == sorted[j].name { has_neighbors_for(sorted, i, j) }
    }
  } by {
    // Those in between have the same name, so a difference shows up between two of them.
    neighbors_differ_between(sorted, i, j)
  }
}

// Whether some neighbors with their name differ as the assets at i and j do.
spec fn has_neighbors_for(sorted: [Asset], i: Int, j: Int) -> Bool {
  require 0 <= i <= j < sorted.size

  (sorted[i] == sorted[j]
      or any k in 1..sorted.size { clashes_at(sorted, k) and sorted[k].name == sorted[i].name })
    and (kind_of(sorted[i]) == kind_of(sorted[j]) or any k in 1..sorted.size {
      kinds_clash_at(sorted, k) and sorted[k].name == sorted[i].name
    })
}

proof fn neighbors_differ_between(sorted: [Asset], i: Int, j: Int) {
  require is_in_name_order(sorted), 0 <= i <= j < sorted.size
  claim if sorted[i].name == sorted[j].name { has_neighbors_for(sorted, i, j) }
  decreases j

  if i < j and sorted[i].name == sorted[j].name { neighbors_differ_between(sorted, i, j - 1) }
}

proof fn clashes_go_by_members(a: [Asset], b: [Asset]) {
  require rules.have_same_members(a, b)
  claim rules.has_clash(a) == rules.has_clash(b)
  claim every asset in a {
    rules.is_clash(a, asset.name) == rules.is_clash(b, asset.name)
      and rules.is_clash_of_kinds(a, asset.name) == rules.is_clash_of_kinds(b, asset.name)
  }
}

proof fn first_clash_is_unique(a: [Asset], b: [Asset], first: [u8], second: [u8]) {
  require rules.have_same_members(a, b)
  require rules.is_first_clash(a, first), rules.is_first_clash(b, second)
  claim first == second
}

proof fn same_members_permute<T: Exact + Equal>(a: [T], b: [T]) {
  require a.all_distinct(x => x), b.all_distinct(x => x)
  require every x in a { b.has(x) }
  require every x in b { a.has(x) }
  claim is_permutation(a, b)
}
