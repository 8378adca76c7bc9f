stet 55 sha384:26ddffcae810c9e652173bd82c143449b901fbec22662ef3d37be99e9c436ea6b13803723d2f2c6d0cbd96cded67af8a

// All that this program may access. If its code needs more, stet check says what to add.
limits src/main.stet
  // This lets it see that a link in an output folder leads to the original map, even if that's in
  // the other option's folder.
  may read ($--out or $-o) including ($1 or $--report or $-r), ($--report or $-r) including ($1 or $--out or $-o)
  may edit $--out, $-o, $--report, $-r
  only src/main, src/files/ may use files, src/files/
