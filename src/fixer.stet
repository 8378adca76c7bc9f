// Repairs a whole map.
import scan
import ./geojson
import ./repair
import ./report { Report }
import ./source { Patch }

pub data Fixed { map: List<u8>, report: Report }

pub fn fix(document: Str) -> Fixed {
  features = geojson.read_features(source.parse(document))
  lines = scan.LineIndex(document)
  var patches = List<Patch>(), findings = Report()
  for feature in features {
    outcome = repair.repair(feature)
    findings.add(feature, lines.line_at(feature.whole.from), outcome)
    if take outcome is :repaired(more) { patches.append(more) }
  }

  Fixed { map: source.apply(document, patches), report: findings }
}
