# Notes

## Open questions about the spec
- **Do rings that only touch count as crossing?** Taken as no. Rings may share points or stretches of
  boundary, and a ring may touch itself at a point. Such a feature is repaired, although a strict
  validator may still object to a shared stretch.
- **What about rings that don't cross, but have no clear inside?** A ring with no area, a ring that
  doubles back along itself, and two rings around exactly the same area are reported, and the feature
  is left as it was. Any repair would be a guess.
- **Should a park that was delivered as a feature of its own be cut out of the zone around it?** Taken
  as no, since the spec counts only "its feature's other rings". Features are never compared.

## Rules that must always hold
1. No point is lost or moved, and each keeps the digits it was written with.
2. A zone's properties, and everything else that isn't a polygon, stay exactly as they were.
3. A ring inside an odd number of its feature's other rings is a hole in the ring directly around it.
   Every other ring is the boundary of a polygon.
4. In a repaired zone every ring is closed, boundaries run counterclockwise and holes run clockwise.
5. A zone with crossing rings is reported and left as it was, however slight the crossing.
6. The contractor's file is never overwritten.
