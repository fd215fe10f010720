// Checks one round of cuts against README.md's rule, worked out from the graph by plain search.

import ./centerline
import ./exact_ties { ties }
import ./grid { Cell, Grid }
import ./samples { Sample }
import ./slender_model

// A branch, taken from the node `near` to the node `far`.
data Way { branch: Int, near: Int, far: Int }

fn ways_from(line: Centerline, near: Int) -> List<Way> {
  line.nodes[near].branches.map(branch => {
    Way { branch, near, far: line.branches[branch].from + line.branches[branch].to - near }
  })
}

fn ways_on(line: Centerline, way: Way) -> List<Way> {
  ways_from(line, way.far).filter(next => next.branch != way.branch)
}

// Whether there's no loop and no pin beyond a way.
fn leads_nowhere(line: Centerline, way: Way) -> Bool {
  var seen = Set.of([way.near]), ways: List<Way> = [way]
  while ways.pop() is some(next) {
    if seen.has(next.far) or line.nodes[next.far].is_pinned { return false }
    seen.add(next.far)
    ways.extend(ways_on(line, next))
  }

  true
}

fn distance_to_farthest_tip(line: Centerline, way: Way) -> F64 {
  beyond = ways_on(line, way).map(next => distance_to_farthest_tip(line, next)).max() else 0.0
  line.branches[way.branch].length() + beyond
}

// The row and the column of a way's farthest tip, or of the first one if it has several.
fn first_farthest_tip(line: Centerline, way: Way) -> (Int, Int) {
  beyond = distance_to_farthest_tip(line, way) - line.branches[way.branch].length()
  far = line.nodes[way.far].point
  longest = ways_on(line, way).filter(next => distance_to_farthest_tip(line, next) > beyond - 1e-9)
  longest.map(next => first_farthest_tip(line, next)).min() else (far.y, far.x)
}

// A length that's exactly the limit isn't under it, however this search's sums were rounded.
fn is_under(length: F64, limit: F64) -> Bool { length < limit - 1e-9 }

// Whether, from some point of a way, all that's beyond it is short for the width there.
fn has_short_stretch(line: Centerline, way: Way, ratio: F64) -> Bool {
  branch = line.branches[way.branch]
  points = if branch.from == way.near { copy branch.points } else { branch.points.reversed() }
  var distance = distance_to_farthest_tip(line, way)
  for i in 0..points.size - 1 {
    if is_under(distance, ratio * (2.0 * points[i].clearance - 1.0)) { return true }
    distance -= F64(points[i + 1].x - points[i].x).hypot(F64(points[i + 1].y - points[i].y))
  }

  false
}

fn turned_around(way: Way) -> Way { Way { branch: way.branch, near: way.far, far: way.near } }

// Whether a way is a dead end. Where a piece has no loop or pin, some of the way has to lead away
// from the middle of the longest path. `slack` decides a way that ends just at that middle.
fn leads_out(line: Centerline, way: Way, slack: F64) -> Bool {
  if not leads_nowhere(line, way) { return false }
  back = turned_around(way)
  beyond = distance_to_farthest_tip(line, way) - line.branches[way.branch].length()
  not leads_nowhere(line, back) or beyond < distance_to_farthest_tip(line, back) + slack
}

fn is_twig_of_short_stretch(line: Centerline, twig: Way, ratio: F64, slack: F64) -> Bool {
  ways_on(line, turned_around(twig)).map(turned_around).any(stem => {
    leads_out(line, stem, slack)
      and (has_short_stretch(line, stem, ratio)
        or is_twig_of_short_stretch(line, stem, ratio, slack))
  })
}

// Whether a dead end is short for its own junction, or is a twig of a stretch that's short.
fn is_whisker(line: Centerline, way: Way, ratio: F64, slack: F64) -> Bool {
  is_under(distance_to_farthest_tip(line, way), ratio * line.nodes[way.near].point.width())
    or is_twig_of_short_stretch(line, way, ratio, slack)
}

// The cells of a dead end and of all that's beyond it.
fn cells_along(line: Centerline, way: Way) -> List<Cell> {
  line.branches[way.branch].points.map(point => point.cell())
    + ways_on(line, way).flat_map(next => cells_along(line, next))
}

fn has_slender_run(line: Centerline, ways: [Way], ratio: F64) -> Bool {
  slender_model.has_slender_run(line, Set.of(ways.flat_map(way => cells_along(line, way))), ratio)
}

// Whether there's a slender run in a dead end, together with those at its junction that are no
// longer.
fn is_spared(line: Centerline, all_ways: [Way], way: Way, ratio: F64) -> Bool {
  ways = all_ways.filter(other => other.near == way.near and is_no_longer(line, other, way))
  has_slender_run(line, ways, ratio)
}

fn is_no_longer(line: Centerline, way: Way, other: Way) -> Bool {
  distance_to_farthest_tip(line, way) < distance_to_farthest_tip(line, other) + 1e-9
}

fn way_of(dead_end: DeadEnd) -> Way {
  Way { branch: dead_end.branch, near: dead_end.base, far: dead_end.outer }
}

// Returns the dead ends, once it's sure that they're the right ones.
fn checked_dead_ends(line: Centerline) -> List<Way> {
  found = dead_ends.find(line)
  for dead_end in found {
    expect ways_from(line, dead_end.base).has(way_of(dead_end))
    expect leads_nowhere(line, way_of(dead_end))
    expect (dead_end.reach.length() - distance_to_farthest_tip(line, way_of(dead_end))).abs() < 1e-9
  }

  for node in 0..line.nodes.size {
    for way in ways_from(line, node).filter(way => leads_nowhere(line, way)) {
      expect found.count(dead_end => dead_end.branch == way.branch) == 1
    }
  }

  found.map(way_of)
}

fn expect_just_whiskers_are_cut(shape: Grid, pin_seed: u64) {
  line = centerline.find(shape, samples.pins_in(shape, pin_seed), 0.0)
  ways = checked_dead_ends(line)

  // A length can be exactly a whole ratio times a width, but not one of the others.
  for ratio in [0.503, 1.0, 1.003, 2.0, 3.0, 3.003, 20.003, F64.infinity()] {
    cuts = choose_cuts(line, ratio, Anchors.of(line, ratio)).map(way_of)
    for way in ways {
      left = ways_from(line, way.near).filter(other => cuts.all(cut => cut.branch != other.branch))
      if not cuts.has(way) {
        // A whisker only stays for a slender run, or as the line's way on. One that stays for a
        // slender run isn't a way on for a longer one.
        if not is_whisker(line, way, ratio, slack: -1e-9) or is_spared(line, ways, way, ratio) {
          continue
        }

        spared = left.count(
          other => ways.has(other)
            and is_no_longer(line, other, way)
            and is_spared(line, ways, other, ratio)
        )
        expect left.size - spared <= 2
        continue
      }

      expect is_whisker(line, way, ratio, slack: 1e-9)
      if cuts.any(cut => cut.far == way.near) { continue }
      expect not has_slender_run(line, cuts.filter(cut => cut.near == way.near), ratio)

      // The junction that it's cut from still has a line of two longer ways. It has lost its
      // shortest dead ends, apart from those with slender runs. Of equal ones, it has kept the
      // first in reading order.
      expect left.count(other => not ways.has(other) or is_no_longer(line, way, other)) >= 2
      for kept in left.filter(other => ways.has(other)) {
        if is_spared(line, ways, kept, ratio) { continue }
        lead = distance_to_farthest_tip(line, kept) - distance_to_farthest_tip(line, way)
        expect lead > -1e-9
        if lead < 1e-9 {
          expect first_farthest_tip(line, kept) < first_farthest_tip(line, way)
        }
      }
    }
  }
}

test "the whiskers of a small shape are cut, and nothing else" (sample: Sample, seed: u64) {
  expect_just_whiskers_are_cut(sample.grid(), seed)
}

test "the whiskers of a long tree are cut, and nothing else" (seed: u64, pin_seed: u64) {
  expect_just_whiskers_are_cut(samples.tree(seed), pin_seed)
}

test "the whiskers of a blob's thin roots are cut, and nothing else" (seed: u64, pin_seed: u64) {
  expect_just_whiskers_are_cut(samples.bulb(seed), pin_seed)
}

test "the whiskers of a lake's creeks are cut, and nothing else" (seed: u64, pin_seed: u64) {
  expect_just_whiskers_are_cut(samples.lake(seed), pin_seed)
}

test "the whiskers of a fork with equal prongs are cut, and nothing else" (
  seed: u64,
  pin_seed: u64,
) {
  expect_just_whiskers_are_cut(samples.fork(seed), pin_seed)
}

test "a whisker is short just if it's under the limit, at any ratio of a few decimal places" {
  for tie in ties() {
    (reach, base) =
      (Steps { straight: tie.length }, Point { x: 0, y: 0, clearance: tie.clearance() })
    expect not is_short(reach, base, tie.ratio)
    expect is_short(reach, base, tie.ratio + 1e-9)
  }
}
