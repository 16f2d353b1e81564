// What a designer writes in the table: a rule for each surface's curvature, gap and material.

// Stands for one surface wherever it moves, and never for another in that lens or its copies. The
// comment on `Lens` says how.
pub data SurfaceId { number: Int }

// The first row of every table. Its gap is the object distance.
pub const object = SurfaceId { number: 0 }

// The plane where the last gap ends. It has no row, and so no values.
pub const image_plane = SurfaceId { number: 1 }

// A glass or another medium, with its refractive index at the design wavelength.
pub data Material { name: Text, index: F64 }

pub const air = Material { name: "air", index: 1.0 }

// Copies the same column of another surface, as `scale * value + offset`.
pub data Pickup { source: SurfaceId, scale: F64 = 1.0, offset: F64 = 0.0 }

// The distance along the axis from one surface to a later one.
pub data Length { from: SurfaceId, to: SurfaceId, total: F64 }

// A gap's travel, from `least` to `most`, and the surface that it keeps the image on.
pub data Slide { target: SurfaceId = image_plane, least: F64, most: F64 }

// A curvature is 1 / radius, and is positive if the center lies toward the image.
pub type CurvatureRule = fixed(F64) | pickup(Pickup)

pub type GapRule =
  | fixed(F64)
  // Only the object can be infinitely far away.
  | infinite
  | pickup(Pickup)
  // Solved to hold a length that includes this gap.
  | length(Length)
  // Solved to keep the object in focus on a later surface, or on the image plane.
  | focus(SurfaceId)
  // Keeps focus within a travel, together with the copied gaps and held lengths that follow it.
  | slide(Slide)

pub type MaterialRule = fixed(Material) | pickup(SurfaceId)

pub type Column = curvature | gap | material

// A rule for any one column.
pub type Rule = curvature(CurvatureRule) | gap(GapRule) | material(MaterialRule)

// The gap and the material are those that follow the surface.
pub data Surface { name: Text, curvature: CurvatureRule, gap: GapRule, material: MaterialRule }

// A surface's rules in one zoom setting, and which of them are that setting's own.
pub data Entry {
  id: SurfaceId,
  name: Text,
  curvature: CurvatureRule,
  gap: GapRule,
  material: MaterialRule,
  has_own_curvature: Bool,
  has_own_gap: Bool,
  has_own_material: Bool,
}

pub spec fn Rule.column(self) -> Column {
  match self {
    :curvature(_) => :curvature
    :gap(_) => :gap
    :material(_) => :material
  }
}

// Whether a rule is a value in itself, and not a copy or a solve.
pub fn Rule.is_fixed(self) -> Bool {
  // Just such a rule relies on no surface.
  claim result == every id: SurfaceId {
    not @needs_row(id) and not (self is :gap(gap) and gap.ends_at(id))
  }

  self is :curvature(:fixed(_)) | :gap(:fixed(_) | :infinite) | :material(:fixed(_))
}

pub fn Entry.rule(self, column: Column) -> Rule {
  match column {
    :curvature => :curvature(@curvature)
    :gap => :gap(@gap)
    :material => :material(@material)
  }
}

pub fn Entry.has_own(self, column: Column) -> Bool {
  match column {
    :curvature => @has_own_curvature
    :gap => @has_own_gap
    :material => @has_own_material
  }
}

pub fn CurvatureRule.names(self, id: SurfaceId) -> Bool {
  match self {
    :fixed(_) => false
    :pickup(pickup) => pickup.source == id
  }
}

pub fn GapRule.names(self, id: SurfaceId) -> Bool {
  match self {
    :fixed(_) | :infinite => false
    :pickup(pickup) => pickup.source == id
    :length(length) => length.from == id or length.to == id
    :focus(target) | :slide(Slide { target, .. }) => target == id
  }
}

pub fn MaterialRule.names(self, id: SurfaceId) -> Bool {
  match self {
    :fixed(_) => false
    :pickup(source) => source == id
  }
}

// Whether a rule's numbers are finite, a refractive index is positive, and a travel is in order.
pub fn Rule.has_usable_numbers(self) -> Bool {
  match self {
    :curvature(:fixed(number)) | :gap(:fixed(number)) => number.is_finite()
    :material(:fixed(material)) => material.index.is_finite() and material.index > 0.0
    :curvature(:pickup(pickup)) | :gap(:pickup(pickup)) =>
      pickup.scale.is_finite() and pickup.offset.is_finite()
    :gap(:length(length)) => length.total.is_finite()
    :gap(:slide(Slide { least, most, .. })) =>
      least.is_finite() and most.is_finite() and least <= most
    :gap(:infinite | :focus(_)) | :material(:pickup(_)) => true
  }
}

pub spec fn Entry.has_usable_numbers(self) -> Bool {
  @rule(:curvature).has_usable_numbers()
    and @rule(:gap).has_usable_numbers()
    and @rule(:material).has_usable_numbers()
}

// Whether a rule needs a surface to have a row, as the image plane doesn't.
pub spec fn Rule.needs_row(self, id: SurfaceId) -> Bool {
  match self {
    :curvature(:pickup(pickup)) | :gap(:pickup(pickup)) => pickup.source == id
    :material(:pickup(source)) => source == id
    :gap(:length(length)) => length.from == id
    :curvature(:fixed(_))
      | :gap(:fixed(_) | :infinite | :focus(_) | :slide(_))
      | :material(:fixed(_)) => false
  }
}

// Whether a solve starts at a surface, which has to be in front of its gap.
pub spec fn GapRule.starts_at(self, id: SurfaceId) -> Bool {
  self is :length(length) and length.from == id
}

// Whether a solve ends at a surface, which has to be behind its gap.
pub spec fn GapRule.ends_at(self, id: SurfaceId) -> Bool {
  (self is :length(length) and length.to == id)
    or (self is :focus(target) | :slide(Slide { target, .. }) and target == id)
}

// Where a surface is along the axis. The image plane comes just after the last entry.
pub spec fn place_in(entries: [Entry], id: SurfaceId) -> Int {
  entries.find_where(entry => entry.id == id) else entries.size
}

pub spec fn has_place(entries: [Entry], id: SurfaceId) -> Bool {
  id == image_plane or place_in(entries, id) < entries.size
}

// What the solver relies on in a zoom setting's entries.
pub spec fn is_table(entries: [Entry]) -> Bool {
  entries.size > 0 and every row, entry in entries {
    entry.id != image_plane
      and place_in(entries, entry.id) == row
      and entry.has_usable_numbers()
      and every column: Column { links_are_placed(entries, row, entry.rule(column)) }
  }
}

pub spec fn links_are_placed(entries: [Entry], row: Int, rule: Rule) -> Bool {
  match rule {
    :curvature(:fixed(_)) | :gap(:fixed(_) | :infinite) | :material(:fixed(_)) => true
    :curvature(:pickup(pickup)) | :gap(:pickup(pickup)) =>
      place_in(entries, pickup.source) < entries.size
    :material(:pickup(source)) => place_in(entries, source) < entries.size
    :gap(:length(length)) => has_place(entries, length.to)
      and place_in(entries, length.from) <= row < place_in(entries, length.to)
    :gap(:focus(target) | :slide(Slide { target, .. })) =>
      has_place(entries, target) and row < place_in(entries, target)
  }
}
