// The maps that the command's tests share, and a short way to write others.
import /src/geometries { multi, polygon }

// A feature's name and geometry, and its geometry after a run if that's different.
pub data Entry { name: Str, given: Text, repaired: Text? = none }

pub fn zone(name: Str, rings: Str, repaired: Str? = none) -> Entry {
  Entry { name, given: polygon(rings), repaired: repaired.map(after => polygon(after)) }
}

// Gives each feature a line of its own.
pub fn map_of(entries: [Entry]) -> Text {
  lines = entries.map(entry => {
    `{"type":"Feature","properties":{"name":"` + entry.name + `"},"geometry":` + entry.given + "}"
  })

  `{"type":"FeatureCollection","features":[` + "\n{lines.join(",\n")}\n]}\n"
}

pub fn repaired_map_of(entries: [Entry]) -> Text {
  map_of(entries.map(entry => Entry { name: entry.name, given: entry.repaired else entry.given }))
}

pub fn elm_ward() -> List<Entry> {
  [
    Entry {
      name: "Elm",
      given: multi("[[[0,0],[8.50,0],[8.50,8],[0,8]]],[[[2,2],[4,2],[4,4],[2,4],[2,2]]]"),
      repaired: multi("[[[0,0],[8.50,0],[8.50,8],[0,8],[0,0]],[[2,2],[2,4],[4,4],[4,2],[2,2]]]"),
    },
  ]
}

pub fn week() -> List<Entry> {
  [
    zone("Mon", "[[0,0],[4,0],[4,4],[0,4]]", "[[0,0],[4,0],[4,4],[0,4],[0,0]]"),
    zone("Tue", "[[3,1],[7,1],[7,3],[3,3],[3,1]]"),
    zone("Park", "[[1,1],[2,1],[2,2],[1,2],[1,1]]"),
    zone("Wed", "[[10,0],[12,0],[12,2],[10,2],[10,0]]"),
    zone(
      "Wed again",
      "[[12,2],[12.0,0],[11,0],[1e1,0],[10,2]]",
      "[[12,2],[10,2],[1e1,0],[11,0],[12.0,0],[12,2]]",
    ),
  ]
}

pub const zones: [u8] = embed "../../examples/zones.geojson"

pub const zones_report = """
  Feature 2 (name "Market", id "Z-2", line 6) needs redrawing:
    ring 1 crosses ring 2 at [-122.39, 37.772], [-122.39, 37.775]
  3 features: 1 repaired, 1 needed no repair, 1 reported and left as is

  """

// Only Elm Park's coordinates change: its park becomes a hole.
pub fn repaired_zones() -> Text {
  lines = zones.utf8_lossy().lines().map(line => "{line}\n")
  lines[..2].join("")
    + `   "geometry": {"type": "MultiPolygon", "coordinates": [[`
    + "[[-122.4200,37.7700],[-122.4100,37.7700],[-122.4100,37.7800],[-122.4200,37.7800],"
    + "[-122.4200,37.7700]],"
    + "[[-122.4180,37.7720],[-122.4180,37.7780],[-122.4120,37.7780],[-122.4120,37.7720],"
    + "[-122.4180,37.7720]]]]}},\n"
    + lines[5..].join("")
}
