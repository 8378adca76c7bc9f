// Finds the zones that share ground.
//
// A zone's ground is the sum of what's inside its boundaries, less what's inside its holes. So what
// two zones share can be added up from what each two of their rings share.
import parallel
import ./border { Border }
import ./bounds
import ./numeral { Decimals }
import ./plane { Point }
import ./region { Corner }
import ./share { Share }
import ./spot { Spot }
import ./whole { Whole }

// In degrees this is a tenth of a millimeter, and any map in meters still has small numbers.
const least_box_decimals = 9

// The rings of a feature that has no fault, scaled by 10^`decimals`. `feature` is its position.
pub data Zone { feature: Size, rings: List<ZoneRing>, decimals: Decimals }

// The ring may be open, and may run either way.
pub data ZoneRing { points: List<Point>, is_hole: Bool }

// `first` and `second` are the features' positions. `westmost` is scaled by 10^`decimals`.
pub data Overlap {
  first: Size,
  second: Size,
  first_share: Share,
  second_share: Share,
  westmost: Spot,
  decimals: Decimals,
}

// A ring that's ready to be compared. `zone` is its zone's position.
data ZoneBorder { zone: Size, border: Border, is_hole: Bool }

pub spec fn are_in_order(zones: [Zone]) -> Bool {
  every at, zone in zones {
    every earlier in 0..at { zones[earlier].feature < zone.feature }
  }
}

spec fn Overlap.comes_before(self, other: Overlap) -> Bool {
  @first < other.first or (@first == other.first and @second < other.second)
}

spec fn Overlap.is_between(self, pair: (Size, Size), zones: [Zone]) -> Bool {
  pair.0 < zones.size
    and pair.1 < zones.size
    and @first == zones[pair.0].feature
    and @second == zones[pair.1].feature
}

pub fn find_overlaps(zones: [Zone]) -> List<Overlap> {
  proved require are_in_order(zones)

  // Pairs are in order, with the lower feature first, so none is listed twice or is one zone.
  claim every at, overlap in result {
    overlap.first < overlap.second
      and every earlier in 0..at { result[earlier].comes_before(overlap) }
  }

  // A pair is listed just when the area that's found for it isn't zero, however small it is.
  claim last borders_of returned borders
    and last nearby_borders returned nearby
    and every pair, close in nearby {
      (any overlap in result { overlap.is_between(pair, zones) })
        == (region.doubled_area(shared_corners(borders, close)).numerator.value() != 0)
    }

  claim last nearby_borders returned nearby and every overlap in result {
    any pair, _ in nearby { overlap.is_between(pair, zones) }
  }

  borders = borders_of(zones)
  areas = zones.map(zone => zone.doubled_area())
  nearby = nearby_borders(borders)
  pairs = nearby.keys().sorted()
  prove every at, pair in pairs {
    every earlier in 0..at { pairs[earlier] < pair }
  }

  found = parallel.map(pairs, pair => {
    measure(shared_corners(borders, nearby[pair]), pair, zones, areas)
  })

  prove every at, each in found {
    if each is some(overlap) { overlap.is_between(pairs[at], zones) }
  }

  prove every at, each in found {
    every earlier in 0..at {
      if found[earlier] is some(before) and each is some(after) { before.comes_before(after) }
    }
  }

  found.filter_map(overlap => overlap)
}

fn borders_of(zones: [Zone]) -> List<ZoneBorder> {
  claim every at, each in result {
    every earlier in 0..at { result[earlier].zone <= each.zone }
  }

  box_decimals = decimals_for_boxes(zones)
  var borders = List<ZoneBorder>()
  for at, zone in zones {
    for ring in zone.rings {
      is_clockwise = plane.doubled_ring_area(ring.points).negative
      points = if is_clockwise { ring.points.reversed() } else { ring.points }
      borders.push(ZoneBorder {
        zone: at,
        border: Border(points, zone.decimals, box_decimals),
        is_hole: ring.is_hole,
      })
    }
  }

  borders
}

// This only affects speed. With the median, a few zones of very many decimals don't slow the rest.
fn decimals_for_boxes(zones: [Zone]) -> Decimals {
  median = zones.map(zone => zone.decimals).sorted().get(zones.size / 2) else 0
  max(median, least_box_decimals)
}

fn Zone.doubled_area(self) -> Whole {
  var total = Whole.small(0)
  for ring in @rings {
    area = Whole.from_big(plane.doubled_ring_area(ring.points).abs())
    total = if ring.is_hole { total.minus(area) } else { total.plus(area) }
  }

  total
}

// For each two zones that have any, returns the pairs of their borders whose boxes meet.
fn nearby_borders(borders: [ZoneBorder]) -> Map<(Size, Size), List<(Size, Size)>> {
  claim every pair, _ in result { pair.0 < pair.1 }
  claim every a, first in borders {
    every b in a + 1..borders.size {
      if first.zone < borders[b].zone
          and borders[b].border.extent().shares_a_point(first.border.extent()) {
        result.get((first.zone, borders[b].zone)) is some(close) and close.has((a, b))
      }
    }
  }

  var nearby = Map<(Size, Size), List<(Size, Size)>>()
  for (a, b) in bounds.meeting_pairs(borders.map(each => each.border.extent())) {
    if borders[a].zone < borders[b].zone {
      nearby.get_or_insert((borders[a].zone, borders[b].zone), []).push((a, b))
    }
  }

  nearby
}

fn shared_corners(borders: [ZoneBorder], pairs: [(Size, Size)]) -> List<Corner> {
  pairs.flat_map(((a, b)) => {
    var corners = border.shared_corners(borders[a].border, borders[b].border)
    if borders[a].is_hole != borders[b].is_hole {
      for edit corner in corners { corner.reverse() }
    }

    corners
  })
}

// Takes the corners of what a pair of zones share, and returns none if it has no area. Each of
// `areas` is doubled, and is at its own zone's scale.
fn measure(corners: [Corner], pair: (Size, Size), zones: [Zone], areas: [Whole]) -> Overlap? {
  claim (result is none) == (region.doubled_area(corners).numerator.value() == 0)
  claim if result is some(overlap) { overlap.is_between(pair, zones) }

  shared = region.doubled_area(corners)
  if shared.is_zero() { return none }
  (first, second) = pair
  decimals = max(zones[first].decimals, zones[second].decimals)
  shares = [first, second].map(at => {
    factor = numeral.scale_factor(zones[at].decimals, decimals)
    Share.of(shared, areas[at].times(factor).times(factor))
  })

  Overlap {
    first: zones[first].feature,
    second: zones[second].feature,
    first_share: shares[0],
    second_share: shares[1],
    westmost: region.westmost(corners) else panic("ground that has an area has a corner"),
    decimals,
  }
}
