part of picker

// These carry `fill_list`'s counts, which are of the first of the ranked stars, over to the field.

spec fn Choice.tried(self) -> Int {
  @candidates.size + @flaws.size - if @kept { 1 } else { 0 }
}

spec fn Choice.counts_the_first_of(
  self,
  ranked: [Sighting],
  field: Field,
  demands: Demands,
  limit: Int,
) -> Bool {
  0 <= @tried() <= ranked.size
    and @flaws.size == ranked[..@tried()].count(star => not demands.are_met(star, field))
    and @blocked.size == demands.exposure.offsets.size
    and every at, offset in demands.exposure.offsets {
      @blocked[at] == ranked[..@tried()].count(star => demands.is_blocked(star, offset))
    }
    and every at, star in ranked {
      @passes_over(star, field, demands, limit)
        == (at < @tried() and not demands.are_met(star, field))
    }
}

proof fn counts_are_of_the_field(
  choice: Choice,
  ranked: [Sighting],
  current_star: Sighting?,
  field: Field,
  demands: Demands,
  limit: Int,
) {
  require choice.counts_the_first_of(ranked, field, demands, limit)
  require is_permutation(
    ranked,
    field.stars.filter(star => demands.is_in_view(star) and current_star != star),
  )
  require if current_star is some(star) { demands.are_met(star, field) }

  spec passed_over = field.stars.filter(star => choice.passes_over(star, field, demands, limit))
  claim choice.flaws.size == passed_over.size
  claim every at, offset in demands.exposure.offsets {
    choice.blocked[at] == passed_over.count(star => demands.is_blocked(star, offset))
  }

  prefix_counts_as_whole(
    ranked,
    choice.tried(),
    field.stars,
    star => demands.is_in_view(star) and current_star != star,
    star => choice.passes_over(star, field, demands, limit),
    star => not demands.are_met(star, field),
  )
  prove every at, offset in demands.exposure.offsets {
    choice.blocked[at] == passed_over.count(star => demands.is_blocked(star, offset))
  } by {
    prefix_counts_as_whole(
      ranked,
      choice.tried(),
      field.stars,
      star => demands.is_in_view(star) and current_star != star,
      star => choice.passes_over(star, field, demands, limit),
      star => demands.is_blocked(star, offset),
    )
  }
}

// Of the items that are counted, those in the first `size` of `ranked` are just the wanted ones.
proof fn prefix_counts_as_whole<T: Exact>(
  ranked: [T],
  size: Int,
  items: [T],
  is_ranked: fn(T) -> Bool,
  is_wanted: fn(T) -> Bool,
  is_counted: fn(T) -> Bool,
) {
  require 0 <= size <= ranked.size, is_permutation(ranked, items.filter(is_ranked))
  require every item in items {
    if is_wanted(item) { is_ranked(item) }
  }

  require every at, item in ranked {
    if is_counted(item) { is_wanted(item) == (at < size) }
  }

  claim ranked[..size].count(is_counted) == items.filter(is_wanted).count(is_counted)

  count_same(ranked[..size], is_counted, item => is_wanted(item) and is_counted(item))
  count_range(ranked[size..], item => is_wanted(item) and is_counted(item))
  count_join(ranked[..size], ranked[size..], item => is_wanted(item) and is_counted(item))
  prove ranked[..size].count(is_counted)
    == ranked.count(item => is_wanted(item) and is_counted(item))
  prove ranked.count(item => is_wanted(item) and is_counted(item))
    == items.filter(is_ranked).count(item => is_wanted(item) and is_counted(item))
}
