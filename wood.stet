// What a scanner reports about wood, and what a part needs of it.

// A length or a width. The caller chooses the unit, and uses it throughout. The limit keeps a
// length times a value inside an Int, and is a kilometer even in micrometers.
pub type Length = Int where 1 <= it <= max_length

export const max_length = 1_000_000_000

// A length that's set to 0 to turn its rule off.
pub type Setting = Int where 0 <= it <= max_length

// What the scanner found in a slice.
pub data Defects {
  stain: Bool = false,
  small_knot: Bool = false,
  large_knot: Bool = false,
  split: Bool = false,
  rot: Bool = false,
}

// A short length of the board, right across it. `width` is the usable width at its narrowest, so
// it's 0 where there's no good wood.
pub data Slice { length: Int, width: Int, defects: Defects = Defects {} }

// Grades, from best to worst. `clear` has no defects, `sound` may have stain and small knots, and
// `rustic` may have large knots too. `reject` is split or rotten, and can't be ordered.
pub type Grade = clear | sound | rustic | reject

// One line of an order.
pub data Part {
  length: Length,
  // The narrowest wood that it can be made from.
  width: Length,
  // The worst wood that it can be made from.
  grade: Grade,
  // What one is worth, in any unit.
  value: Value,
  quantity: Quantity,
  // No defect that its grade forbids may lie within this much wood before or after it.
  margin: Setting = 0,
} where grade is not :reject, "a part can't be made from rejected wood"

pub const max_value = 1_000_000_000

pub type Value = Int where 1 <= it <= max_value
pub type Quantity = Int where 0 <= it

// Returns the best grade that allows these defects.
pub fn grade_of(defects: Defects) -> Grade {
  if defects.split or defects.rot { return :reject }
  if defects.large_knot { return :rustic }
  if defects.small_knot or defects.stain { :sound } else { :clear }
}

// Returns whether the part may include wood of this grade and width.
pub fn Part.accepts(self, grade: Grade, width: Int) -> Bool {
  Int(grade) <= Int(@grade) and width >= @width
}

// Returns how far the part has to keep from wood of this grade that it doesn't accept. It may touch
// wood that's only too narrow.
pub fn Part.margin_from(self, grade: Grade) -> Setting {
  if Int(grade) > Int(@grade) { @margin } else { 0 }
}

// Returns whether this line of an order differs from the other in nothing but quantity.
pub fn Part.is_like(self, other: Part) -> Bool {
  Part { ..self, quantity: other.quantity } == other
}

// Whether two lines of an order differ in nothing but quantity.
pub spec fn are_alike(a: Part, b: Part) -> Bool {
  a.length == b.length
    and a.width == b.width
    and a.grade == b.grade
    and a.value == b.value
    and a.margin == b.margin
}

// Whether the part would be spoiled by including this slice. The claims use it in place of the
// grading above, so that a slip in one doesn't change the other.
pub spec fn spoils(slice: Slice, part: Part) -> Bool {
  slice.width < part.width or forbids(part.grade, slice.defects)
}

pub spec fn forbids(grade: Grade, found: Defects) -> Bool {
  found.split
    or found.rot
    or (found.large_knot and grade is not :rustic)
    or ((found.small_knot or found.stain) and grade is :clear)
}

pub proof fn grading_refuses_just_what_spoils(slice: Slice, part: Part) {
  claim part.accepts(grade_of(slice.defects), slice.width) == not spoils(slice, part)
  claim part.margin_from(grade_of(slice.defects))
    == if forbids(part.grade, slice.defects) { part.margin } else { 0 }
}
