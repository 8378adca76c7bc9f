// What the command reports with --overlaps.
import server/scenarios
import /src/geometries { collection, geometry, multi, polygon }
import /src/main { check_run, with_tool }
import ./maps { Entry, week, zone }

test "a park, a zone delivered twice and two that run together are reported" with scenarios {
  with_tool(() => check_run("--overlaps", week(), 1, [
    `Feature 1 (name "Mon", line 2) overlaps feature 2 (name "Tue", line 3):`,
    "  12.5% of feature 1 and 25.0% of feature 2, at [3, 1]",
    `Feature 1 (name "Mon", line 2) overlaps feature 3 (name "Park", line 4):`,
    "  6.3% of feature 1 and all of feature 3, at [1, 1]",
    `Feature 4 (name "Wed", line 5) overlaps feature 5 (name "Wed again", line 6):`,
    "  all of feature 4 and all of feature 5, at [10, 0]",
    "5 features: 2 repaired, 3 needed no repair, 0 reported and left as is; "
      + "5 zones compared, 3 overlaps",
  ]))
}

test "zones aren't compared without --overlaps" with scenarios {
  with_tool(() => check_run("", week(), 0, [
    "5 features: 2 repaired, 3 needed no repair, 0 reported and left as is",
  ]))
}

test "zones in holes, next door or at a corner don't overlap" with scenarios {
  entries = [
    Entry {
      name: "Ward",
      given: multi(
        "[[[1,1],[3,1],[3,3],[1,3],[1,1]]],"
          + "[[[0,0],[10,0],[10,10],[0,10],[0,0]]],[[[5,5],[9,5],[9,9],[5,9],[5,5]]]"
      ),
      repaired: multi(
        "[[[0,0],[10,0],[10,10],[0,10],[0,0]],"
          + "[[1,1],[1,3],[3,3],[3,1],[1,1]],[[5,5],[5,9],[9,9],[9,5],[5,5]]]"
      ),
    },
    zone("Fills a hole", "[[1.00,1.00],[3.00,1.00],[3.00,3.00],[1.00,3.00],[1.00,1.00]]"),
    zone("In a hole", "[[6,6],[7,6],[7,7],[6,7],[6,6]]"),
    zone("Next door", "[[10,2],[12,2],[12,5],[10,5],[10,2]]"),
    zone("At a corner", "[[10,10],[11,10],[11,11],[10,11],[10,10]]"),
  ]
  with_tool(() => check_run("--overlaps", entries, 0, [
    "5 features: 1 repaired, 4 needed no repair, 0 reported and left as is; "
      + "5 zones compared, 0 overlaps",
  ]))
}

test "holes are left out of a share, and islands count" with scenarios {
  entries = [
    zone("Around the pond", "[[1,1],[5,1],[5,5],[1,5],[1,1]]"),
    Entry {
      name: "Ward",
      given: polygon(
        "[[0,0],[20,0],[20,20],[0,20],[0,0]],[[2,2],[4,2],[4,4],[2,4],[2,2]],"
          + "[[8,8],[18,8],[18,18],[8,18],[8,8]],[[10,10],[14,10],[14,14],[10,14],[10,10]]"
      ),
      repaired: multi(
        "[[[0,0],[20,0],[20,20],[0,20],[0,0]],[[2,2],[2,4],[4,4],[4,2],[2,2]],"
          + "[[8,8],[8,18],[18,18],[18,8],[8,8]]],[[[10,10],[14,10],[14,14],[10,14],[10,10]]]"
      ),
    },
    zone("Over the island", "[[9,9],[15,9],[15,15],[9,15],[9,9]]"),
  ]
  with_tool(() => check_run("--overlaps", entries, 1, [
    `Feature 1 (name "Around the pond", line 2) overlaps feature 2 (name "Ward", line 3):`,
    "  75.0% of feature 1 and 3.8% of feature 2, at [1, 1]",
    `Feature 2 (name "Ward", line 3) overlaps feature 3 (name "Over the island", line 4):`,
    "  5.1% of feature 2 and 44.4% of feature 3, at [10, 10]",
    "3 features: 1 repaired, 2 needed no repair, 0 reported and left as is; "
      + "3 zones compared, 2 overlaps",
  ]))
}

test "the thinnest sliver is an overlap, and the thinnest gap isn't" with scenarios {
  entries = [
    zone("Mon", "[[0,0],[4,0],[4,4],[0,4],[0,0]]"),
    zone(
      "Sliver in",
      "[[3.99999999999999999999,0],[8,0],[8,4],[3.99999999999999999999,4],"
        + "[3.99999999999999999999,0]]",
    ),
    zone("Sliver out", "[[1,3],[2,3],[2,4.00000000000000000001],[1,4.00000000000000000001],[1,3]]"),
    zone(
      "Sliver clear",
      "[[-4,0],[-0.00000000000000000001,0],[-0.00000000000000000001,4],[-4,4],[-4,0]]",
    ),
  ]
  with_tool(() => check_run("--overlaps", entries, 1, [
    `Feature 1 (name "Mon", line 2) overlaps feature 2 (name "Sliver in", line 3):`,
    "  under 0.1% of feature 1 and under 0.1% of feature 2, at [3.99999999999999999999, 0]",
    `Feature 1 (name "Mon", line 2) overlaps feature 3 (name "Sliver out", line 4):`,
    "  6.3% of feature 1 and over 99.9% of feature 3, at [1, 3]",
    "4 features: 0 repaired, 4 needed no repair, 0 reported and left as is; "
      + "4 zones compared, 2 overlaps",
  ]))
}

test "the place may be between corners, and isn't where zones only touch" with scenarios {
  entries = [
    zone("Wedge", "[[0,0],[4,0],[4,3],[0,0]]"),
    zone("Strip", "[[0,1],[6,1],[6,5],[0,5],[0,1]]"),
    zone("Street", "[[20,0],[30,0],[30,2],[20,2],[20,0]]"),
    zone(
      "Comb",
      "[[20,2],[21,2],[21,3],[24,3],[24,1],[25,1],[25,3],[28,3],"
        + "[28,0],[30,0],[30,4],[20,4],[20,2]]",
    ),
  ]
  with_tool(() => check_run("--overlaps", entries, 1, [
    `Feature 1 (name "Wedge", line 2) overlaps feature 2 (name "Strip", line 3):`,
    "  44.4% of feature 1 and 11.1% of feature 2, at [1.3333333, 1]",
    `Feature 3 (name "Street", line 4) overlaps feature 4 (name "Comb", line 5):`,
    "  25.0% of feature 3 and 26.3% of feature 4, at [24, 1]",
    "4 features: 0 repaired, 4 needed no repair, 0 reported and left as is; "
      + "4 zones compared, 2 overlaps",
  ]))
}

test "a collection is one zone, and features without sound rings aren't compared" with scenarios {
  entries = [
    Entry {
      name: "Ward",
      given: collection([
        polygon("[[0,0],[6,0],[6,6],[0,6],[0,0]]"),
        polygon("[[2,2],[4,2],[4,4],[2,4],[2,2]]"),
      ]),
      repaired: collection([
        polygon("[[0,0],[6,0],[6,6],[0,6],[0,0]],[[2,2],[2,4],[4,4],[4,2],[2,2]]"),
        polygon(""),
      ]),
    },
    zone("Half in the park", "[[3,2],[5,2],[5,4],[3,4],[3,2]]"),
    zone("Bow tie", "[[0,0],[2,2],[2,0],[0,2]]"),
    Entry { name: "Depot", given: geometry("Point", "[1,1]") },
    Entry { name: "Blank", given: "null" },
    zone("Empty", ""),
  ]
  with_tool(() => check_run("--overlaps", entries, 1, [
    `Feature 3 (name "Bow tie", line 4) needs redrawing:`,
    "  ring 1 crosses itself at [1, 1]",
    `Feature 1 (name "Ward", line 2) overlaps feature 2 (name "Half in the park", line 3):`,
    "  6.3% of feature 1 and 50.0% of feature 2, at [4, 2]",
    "6 features: 1 repaired, 4 needed no repair, 1 reported and left as is; "
      + "2 zones compared, 1 overlap",
  ]))
}

test "shares are right when one zone has more decimals" with scenarios {
  entries = [
    zone("Coarse", "[[-2,303],[0,300],[2,300],[-2,303]]"),
    zone("Fine", "[[-2,303.0001],[0,300.0001],[2,300.0001],[-2,303.0001]]"),
  ]
  with_tool(() => check_run("--overlaps", entries, 1, [
    `Feature 1 (name "Coarse", line 2) overlaps feature 2 (name "Fine", line 3):`,
    "  over 99.9% of feature 1 and over 99.9% of feature 2, at [-1.9998667, 302.9999]",
    "2 features: 0 repaired, 2 needed no repair, 0 reported and left as is; "
      + "2 zones compared, 1 overlap",
  ]))
}

test "cuts and overlaps are rounded alike, with halves going to the even digit" with scenarios {
  entries = [
    zone("Bow", "[[0,0],[-5e-7,3e-7],[-5e-7,0],[0,3e-7]]"),
    zone("Fine bow", "[[0,0],[7e-9,1e-9],[7e-9,0],[0,1e-9]]"),
    zone("Wedge", "[[0,0],[5e-7,0],[5e-7,2e-7],[0,0]]"),
    zone("Strip", "[[0,1e-7],[5e-7,1e-7],[5e-7,3e-7],[0,3e-7],[0,1e-7]]"),
  ]
  with_tool(() => check_run("--overlaps", entries, 1, [
    `Feature 1 (name "Bow", line 2) needs redrawing:`,
    "  ring 1 crosses itself at [-0.0000002, 0.0000002]",
    `Feature 2 (name "Fine bow", line 3) needs redrawing:`,
    "  ring 1 crosses itself at [0.000000004, 0]",
    `Feature 3 (name "Wedge", line 4) overlaps feature 4 (name "Strip", line 5):`,
    "  25.0% of feature 3 and 12.5% of feature 4, at [0.0000002, 0.0000001]",
    "4 features: 0 repaired, 2 needed no repair, 2 reported and left as is; "
      + "2 zones compared, 1 overlap",
  ]))
}
