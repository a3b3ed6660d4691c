// Where groups stand in the column, and which of them are too close together.
import ./ceremony { Distance, Group, Spacing, meters_before }
import ./pairs { Crowding }

// Returns how far each group's head is behind the head of the column.
pub fn offsets(groups: [Group], gap: Distance) -> List<Int> {
  claim are_offsets(groups, gap, result)

  var heads = List<Int>(), next_head = 0
  for group in groups {
    heads.push(next_head)
    next_head += group.length + gap
  }

  heads
}

pub spec fn are_offsets(groups: [Group], gap: Int, heads: [Int]) -> Bool {
  heads.size == groups.size
    and every at in 0..groups.size { heads[at] == meters_before(groups, at) + at * gap }
}

// Returns the meters from the head of the column to its tail.
pub fn length(groups: [Group], heads: [Int]) -> Int {
  last = groups.size - 1
  heads[last] + groups[last].length
}

// How far apart two groups should be, whichever is ahead. It's none if it doesn't matter.
fn wanted_between(spacing: Spacing, a: Group, b: Group) -> Distance? {
  if a.kind == :band and b.kind == :band { return spacing.between_bands }
  if pairs.is_frightening(a, b) { spacing.band_to_nervous_horses } else { none }
}

// Returns the pairs that are too close in the column, whose groups' heads are at `heads`.
pub fn find_crowding(spacing: Spacing, groups: [Group], heads: [Int]) -> List<Crowding> {
  require heads.size == groups.size
  claim lists_all_crowding(spacing, groups, heads, result)
  claim lists_only_crowding(spacing, groups, heads, result)

  var found = List<Crowding>()
  for behind in 0..groups.size {
    for ahead in 0..behind {
      invariant every pair in found {
        pair.behind < behind or (pair.behind == behind and pair.ahead < ahead)
      }

      invariant every b in 0..behind {
        every a in 0..b { is_listed_if_close(spacing, groups, heads, found, a, b) }
      }

      distance = heads[behind] - heads[ahead] - groups[ahead].length
      wanted = wanted_between(spacing, groups[ahead], groups[behind]) else continue
      if distance < wanted { found.push(Crowding { ahead, behind, distance, wanted }) }
    }
  }

  found
}

spec fn is_too_close(spacing: Spacing, ahead: Group, behind: Group, heads_apart: Int) -> Bool {
  distance = heads_apart - ahead.length
  (ahead.kind == :band and behind.kind == :band and distance < spacing.between_bands)
    or (ahead.kind == :band and behind.is_nervous and distance < spacing.band_to_nervous_horses)
    or (ahead.is_nervous and behind.kind == :band and distance < spacing.band_to_nervous_horses)
}

spec fn is_listed_if_close(
  spacing: Spacing,
  groups: [Group],
  heads: [Int],
  found: [Crowding],
  ahead: Int,
  behind: Int,
) -> Bool {
  if is_too_close(spacing, groups[ahead], groups[behind], heads[behind] - heads[ahead]) {
    found.any(pair => pair.ahead == ahead and pair.behind == behind)
  } else {
    true
  }
}

pub spec fn lists_all_crowding(
  spacing: Spacing,
  groups: [Group],
  heads: [Int],
  found: [Crowding],
) -> Bool {
  every behind in 0..groups.size {
    every ahead in 0..behind {
      is_listed_if_close(spacing, groups, heads, found, ahead, behind)
    }
  }
}

// Each pair is listed once, is too close, and has its true distance and the one that the file asks.
pub spec fn lists_only_crowding(
  spacing: Spacing,
  groups: [Group],
  heads: [Int],
  found: [Crowding],
) -> Bool {
  pairs.has_no_repeats(found) and every pair in found {
    pair.ahead < pair.behind < groups.size and {
      (ahead, behind) = (groups[pair.ahead], groups[pair.behind])
      are_bands = ahead.kind == :band and behind.kind == :band
      is_too_close(spacing, ahead, behind, heads[pair.behind] - heads[pair.ahead])
        and pair.distance == heads[pair.behind] - (heads[pair.ahead] + ahead.length)
        and pair.wanted
          == if are_bands { spacing.between_bands } else { spacing.band_to_nervous_horses }
    }
  }
}
