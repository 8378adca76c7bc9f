{"type": "FeatureCollection", "features": [
  {"type": "Feature", "id": "Z-1", "properties": {"name": "Elm Park", "day": "Monday", "km": 4.20},
   "geometry": {"type": "MultiPolygon", "coordinates": [
     [[[-122.4180, 37.7720], [-122.4120, 37.7720], [-122.4120, 37.7780], [-122.4180, 37.7780]]],
     [[[-122.4200, 37.7700], [-122.4200, 37.7800], [-122.4100, 37.7800], [-122.4100, 37.7700]]]]}},
  {"type": "Feature", "id": "Z-2", "properties": {"name": "Market", "day": "Tuesday", "km": 3.10},
   "geometry": {"type": "Polygon", "coordinates": [
     [[-122.4000, 37.7700], [-122.3900, 37.7700], [-122.3900, 37.7800], [-122.4000, 37.7800]],
     [[-122.3950, 37.7720], [-122.3850, 37.7720], [-122.3950, 37.7780]]]}},
  {"type": "Feature", "id": "Z-3", "properties": {"name": "Harbor", "day": "Friday", "km": 1.00},
   "geometry": {"type": "Polygon", "coordinates": [
     [[-122.3800, 37.7700], [-122.3700, 37.7700], [-122.3700, 37.7800], [-122.3800, 37.7700]]]}}
]}
