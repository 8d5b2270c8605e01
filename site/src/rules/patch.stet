// The safe patch, and the straps that shrink it.
import ./grid { Direction }
import ./layout { Point }
import ./rulebook

// How many notches an edge of the patch comes in by when its strap is let out.
pub const strap_length = 3

pub type Extent = Int where 0 <= it <= 24

// How far each edge is from the platform's middle, in notches.
pub data Patch { left: Extent, right: Extent, wall: Extent, drop: Extent }

pub const widest = Patch { left: 24, right: 24, wall: 18, drop: 18 }

// The straps are let out in rotation: left, right, wall, drop.
pub fn next_strap(straps_out: Size) -> Direction {
  claim result == rulebook.strap_after(straps_out)

  Direction.all[straps_out % 4]
}

// How often this strap has been let out, of `straps_out` in all.
pub fn times_let_out(strap: Direction, straps_out: Size) -> Size {
  (straps_out + 3 - Int(strap)) / 4
}

pub fn after_straps(straps_out: Size) -> Patch {
  claim result.left == rulebook.extent(:left, straps_out)
  claim result.right == rulebook.extent(:right, straps_out)
  claim result.wall == rulebook.extent(:wall, straps_out)
  claim result.drop == rulebook.extent(:drop, straps_out)

  proof straps_add_up(straps_out)
  Patch {
    left: max(0, widest.left - strap_length * times_let_out(:left, straps_out)),
    right: max(0, widest.right - strap_length * times_let_out(:right, straps_out)),
    wall: max(0, widest.wall - strap_length * times_let_out(:wall, straps_out)),
    drop: max(0, widest.drop - strap_length * times_let_out(:drop, straps_out)),
  }
}

// Counting each strap's turns comes to the same as letting the straps out one at a time.
proof fn straps_add_up(straps_out: Size) {
  claim every edge: Direction {
    rulebook.extent(edge, straps_out)
      == max(0, rulebook.extent(edge, 0) - strap_length * times_let_out(edge, straps_out))
  }

  if straps_out > 0 { straps_add_up(straps_out - 1) }
}

pub proof fn straps_only_shrink_the_patch(earlier: Size, later: Size, point: Point) {
  claim if earlier <= later and after_straps(later).holds(point) {
    after_straps(earlier).holds(point)
  }
}

// The notches to spare between a point and one edge. It's negative if the point is past that edge.
pub fn Patch.room(self, point: Point, edge: Direction) -> Int {
  match edge {
    :left => @left + point.x
    :right => @right - point.x
    :wall => @wall + point.y
    :drop => @drop - point.y
  }
}

// A point on the boundary is safe.
pub fn Patch.holds(self, point: Point) -> Bool {
  claim result == every edge: Direction { @room(point, edge) >= 0 }

  -@left <= point.x <= @right and -@wall <= point.y <= @drop
}

// The edge that a point is nearest to crossing, or furthest past.
pub fn Patch.tightest_edge(self, point: Point) -> Direction {
  Direction.all.min_by(edge => @room(point, edge)) else panic("a patch has edges")
}
