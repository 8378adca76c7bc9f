// Repairs a whole map.
import parallel
import scan
import ./geojson { Feature }
import ./overlaps { Zone }
import ./repair
import ./report { Report }
import ./source { Patch }

pub data Fixed { map: List<u8>, report: Report }

pub fn fix(document: Str, finds_overlaps: Bool = false) -> Fixed {
  // The map is the document with the patches of each feature's repair, and no others.
  claim if succeeds {
    last geojson.read_features(root) returned features
      and root == source.parse(document)
      and last source.apply(original, patches) returned map
      and original == document
      and result.map == map
      and patches == features.flat_map(feature => repair.repair(feature).patches())
  }

  // Nothing changes in a feature that isn't repaired, or in the properties or other members of one
  // that is.
  claim before source.apply(_, patches) {
    last geojson.read_features returned features and every feature in features {
      every patch in patches {
        spares_all_but_geometry(patch, feature)
          and (patch.avoids(feature.whole) or repair.repair(feature) is :repaired(_))
      }
    }
  }

  // The report has a problem just when some feature was left as it was for one, or an overlap
  // was looked for and found.
  claim if succeeds {
    last geojson.read_features returned features
      and result.report.has_problems()
        == (features.any(feature => repair.repair(feature).is_problem())
          or (finds_overlaps and not overlaps.find_overlaps(zones_of(features)).is_empty()))
  }

  features = geojson.read_features(source.parse(document))
  lines = scan.LineIndex(document)
  var patches = List<Patch>(), findings = Report()
  for at, feature in features {
    invariant patches == features[..at].flat_map(done => repair.repair(done).patches())
    invariant findings.has_problems()
      == features[..at].any(done => repair.repair(done).is_problem())
    invariant every patch in patches {
      any done in 0..at {
        repair.repair(features[done]) is :repaired(_)
          and features[done].geometry is some(geometry)
          and patch.is_within(geometry)
      }
    }

    outcome = repair.repair(feature)
    findings.add(feature, lines.line_at(feature.whole.from), outcome)
    if take outcome is :repaired(more) { patches.append(more) }
  }

  if finds_overlaps {
    zones = zones_of(features)
    findings.add_overlaps(overlaps.find_overlaps(zones), zones.size, features, lines)
  }

  Fixed { map: source.apply(document, patches), report: findings }
}

pub proof fn overlaps_never_change_the_map(document: Str) {
  claim if fix(document, false) returns plain and fix(document, true) returns compared {
    compared.map == plain.map
  }
}

fn zones_of(features: [Feature]) -> List<Zone> {
  claim overlaps.are_in_order(result)
  claim every zone in result {
    zone.feature < features.size and repair.read_zone(features[zone.feature], zone.feature) == zone
  }

  claim every at, feature in features {
    if repair.read_zone(feature, at) is some(zone) { result.has(zone) }
  }

  parallel
    .filled_by(features.size, at => repair.read_zone(features[at], at))
    .filter_map(zone => zone)
}

// A geometry by itself has no members but its own.
spec fn spares_all_but_geometry(patch: Patch, feature: Feature) -> Bool {
  members = feature.whole.members() else return true
  feature.geometry == feature.whole
    or every name, value in members { name == "geometry" or patch.avoids(value) }
}
