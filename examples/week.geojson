{"type": "FeatureCollection", "features": [
  {"type": "Feature", "properties": {"name": "Mon"},
   "geometry": {"type": "Polygon", "coordinates": [[[0, 0], [4, 0], [4, 4], [0, 4]]]}},
  {"type": "Feature", "properties": {"name": "Tue"},
   "geometry": {"type": "Polygon", "coordinates": [[[3, 1], [7, 1], [7, 3], [3, 3], [3, 1]]]}},
  {"type": "Feature", "properties": {"name": "Park"},
   "geometry": {"type": "Polygon", "coordinates": [[[1, 1], [2, 1], [2, 2], [1, 2], [1, 1]]]}}
]}
