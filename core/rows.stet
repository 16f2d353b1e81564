// The stored rows of a table, and the checks that an edit has to pass.

import ./refusal { Refusal }
import ./rules {
  Column, CurvatureRule, Entry, GapRule, MaterialRule, Rule, Slide, Surface, SurfaceId, image_plane,
  is_table, links_are_placed, place_in,
}
import ./zooms { Cell, Scope, ZoomId }

pub data Row {
  id: SurfaceId,
  name: Text,
  curvature: Cell<CurvatureRule>,
  gap: Cell<GapRule>,
  material: Cell<MaterialRule>,
}

pub fn Row.new(id: SurfaceId, surface: Surface) -> Row {
  Row {
    id,
    name: surface.name,
    curvature: Cell { shared: surface.curvature },
    gap: Cell { shared: surface.gap },
    material: Cell { shared: surface.material },
  }
}

// The rule that was written in a column for just this scope, if any.
pub spec fn Row.written(self, column: Column, scope: Scope) -> Rule? {
  match column {
    :curvature => :curvature(try @curvature.written(scope))
    :gap => :gap(try @gap.written(scope))
    :material => :material(try @material.written(scope))
  }
}

pub spec fn Row.has_own(self, zoom: ZoomId) -> Bool {
  @curvature.own.has(zoom) or @gap.own.has(zoom) or @material.own.has(zoom)
}

pub fn Row.entry(self, scope: Scope) -> Entry {
  claim result.id == @id and result.name == @name

  // A zoom setting sees its own rule if it has one, and otherwise the shared rule.
  claim every column: Column {
    if scope is :zoom(_) and @written(column, scope) is some(own) {
      result.has_own(column) and identical(result.rule(column), own)
    } else {
      not result.has_own(column) and identical(some(result.rule(column)), @written(column, :shared))
    }
  }

  Entry {
    id: @id,
    name: @name,
    curvature: @curvature.rule(scope),
    gap: @gap.rule(scope),
    material: @material.rule(scope),
    has_own_curvature: @curvature.has_own(scope),
    has_own_gap: @gap.has_own(scope),
    has_own_material: @material.has_own(scope),
  }
}

pub fn Row.set(edit self, scope: Scope, rule: Rule) {
  claim @rewrites(old self, rule.column(), scope, rule)

  match rule {
    :curvature(curvature) => @curvature.set(scope, curvature)
    :gap(gap) => @gap.set(scope, gap)
    :material(material) => @material.set(scope, material)
  }
}

pub fn Row.clear_own(edit self, column: Column, zoom: ZoomId) {
  claim @reuses(old self, :shared)
  claim @rewrites(old self, column, :zoom(zoom), none)

  match column {
    :curvature => @curvature.clear_own(zoom)
    :gap => @gap.clear_own(zoom)
    :material => @material.clear_own(zoom)
  }
}

pub fn Row.clear_all_own(edit self, zoom: ZoomId) {
  claim @reuses(old self, :shared)
  claim @differs_only_in(zoom, old self) and not @has_own(zoom)

  @curvature.clear_own(zoom)
  @gap.clear_own(zoom)
  @material.clear_own(zoom)
}

pub fn Row.copy_own(edit self, from: ZoomId, to: ZoomId) {
  claim @reuses(old self, :zoom(from))
  claim @differs_only_in(to, old self)

  @curvature.copy_own(from, to)
  @gap.copy_own(from, to)
  @material.copy_own(from, to)
}

// The rules of every row, as one scope sees them.
pub fn entries_in(rows: [Row], scope: Scope) -> List<Entry> {
  claim identical(result, rows.map(row => row.entry(scope)))
  claim if are_sound(rows) { is_table(result) } by { sound_rows_give_a_table(rows, scope, result) }

  rows.map(row => row.entry(scope))
}

// Whether any of a row's rules, shared or a zoom setting's own, names a surface.
pub fn Row.relies_on(self, id: SurfaceId) -> Bool {
  claim result == any scope: Scope { links_in(@entry(scope)).has(id) }

  // Each shared rule is seen from the shared scope.
  prove if @curvature.shared.names(id) or @gap.shared.names(id) or @material.shared.names(id) {
    links_in(@entry(:shared)).has(id)
  }

  @curvature.any(rule => rule.names(id))
    or @gap.any(rule => rule.names(id))
    or @material.any(rule => rule.names(id))
}

// The names of the rows outside `low..=high` that rely on one inside.
pub fn dependents(rows: [Row], low: Size, high: Size) -> List<Text> {
  require low <= high < rows.size

  claim result == names_relying_on(rows, low, high)

  var names = List<Text>()
  for row in rows[..low] {
    if row.relies_on_any(rows[low..=high]) { names.push(row.name) }
  }

  for row in rows[high + 1..] {
    if row.relies_on_any(rows[low..=high]) { names.push(row.name) }
  }

  names
}

fn Row.relies_on_any(self, others: [Row]) -> Bool { others.any(other => @relies_on(other.id)) }

// Where a surface is along the axis. The image plane comes just after the last row.
pub fn place_of(rows: [Row], id: SurfaceId) -> Size {
  claim succeeds == has_surface(rows, id)
  claim if succeeds {
    if id == image_plane {
      result == rows.size
    } else {
      result < rows.size and rows[result].id == id
    }
  }

  if id == image_plane { return rows.size }
  rows.find_where(row => row.id == id) else fail Refusal.unknown_surface(id)
}

// The index of a surface's row.
pub fn row_of(rows: [Row], id: SurfaceId) -> Size {
  claim succeeds == (id != image_plane and has_row(rows, id))
  claim if succeeds { result < rows.size and rows[result].id == id }

  if id == image_plane { fail Refusal.end_of_table }
  place_of(rows, id)
}

// The indexes of the first and last rows of a run of surfaces, which can't include the object.
pub fn range_of(rows: [Row], first: SurfaceId, last: SurfaceId) -> (Size, Size) {
  claim if ids_are_distinct(rows) {
    succeeds == any to in 1..rows.size {
      rows[to].id == last and any from in 1..=to { rows[from].id == first }
    }
  }

  claim if succeeds {
    0 < result.0 <= result.1 < rows.size
      and rows[result.0].id == first
      and rows[result.1].id == last
  }

  (low, high) = (row_of(rows, first), row_of(rows, last))
  if low > high { fail Refusal.backward_range }
  if low == 0 { fail Refusal.end_of_table }
  (low, high)
}

// Refusals list surfaces by name, so a name has to tell its surface from the others.
pub fn check_name(rows: [Row], id: SurfaceId, name: Str) {
  if name.is_blank() { fail Refusal.blank_name }
  if rows.any(row => row.name == name and row.id != id) { fail Refusal.name_taken(name) }
}

// Where a rule is to stand. `gap_end` is the place of the surface at which its row's gap ends,
// which also makes sense for a row that's yet to be inserted.
pub data Site { is_object: Bool, gap_end: Int }

pub fn Site.of_row(at: Size) -> Site { Site { is_object: at == 0, gap_end: at + 1 } }

pub fn check_rule(rows: [Row], site: Site, rule: Rule) {
  claim if ids_are_distinct(rows) and site.gap_end <= rows.size {
    succeeds == is_allowed(rows, site, rule)
  }

  if rule is :gap(:slide(slide)) and slide.least > slide.most { fail Refusal.backward_travel }
  if not rule.has_usable_numbers() { fail Refusal.bad_number }
  if not fits(rows, site, rule) { fail Refusal.misplaced_rule }
}

// Whether a rule makes sense at a site. Fails if it names an unknown surface.
pub fn fits(rows: [Row], site: Site, rule: Rule) -> Bool {
  claim if has_surfaces_for(rows, rule) { succeeds }
  claim if succeeds and result { has_surfaces_for(rows, rule) }
  claim if succeeds and ids_are_distinct(rows) and site.gap_end <= rows.size {
    result == makes_sense(rows, site, rule)
  }

  match rule {
    :curvature(:fixed(_)) | :gap(:fixed(_)) | :material(:fixed(_)) => true
    :curvature(:pickup(pickup)) | :gap(:pickup(pickup)) => place_of(rows, pickup.source) < rows.size
    :material(:pickup(source)) => place_of(rows, source) < rows.size
    :gap(:infinite) => site.is_object
    :gap(:length(length)) => place_of(rows, length.from) < site.gap_end <= place_of(rows, length.to)
    :gap(:focus(target) | :slide(Slide { target, .. })) => site.gap_end <= place_of(rows, target)
  }
}

pub spec fn has_row(rows: [Row], id: SurfaceId) -> Bool {
  any row in rows { row.id == id }
}

pub spec fn has_surface(rows: [Row], id: SurfaceId) -> Bool {
  id == image_plane or has_row(rows, id)
}

pub spec fn is_free_name(rows: [Row], id: SurfaceId, name: Str) -> Bool {
  not name.is_blank() and every row in rows { row.id == id or row.name != name }
}

// No row has another's id, or the image plane's.
pub spec fn ids_are_distinct(rows: [Row]) -> Bool {
  every i in 0..rows.size {
    rows[i].id != image_plane and every j in 0..rows.size { i == j or rows[i].id != rows[j].id }
  }
}

pub spec fn Row.links_into(self, rows: [Row]) -> Bool {
  every id: SurfaceId {
    if @relies_on(id) { has_surface(rows, id) }
  }
}

pub spec fn links_are_whole(rows: [Row]) -> Bool {
  every row in rows { row.links_into(rows) }
}

// Whether a rule makes sense at a site, given that the surfaces that it names exist.
pub spec fn makes_sense(rows: [Row], site: Site, rule: Rule) -> Bool {
  if rule.needs_row(image_plane) { return false }
  :gap(gap) = rule else return true
  (site.is_object or gap is not :infinite) and every at, row in rows {
    if at < site.gap_end { not gap.ends_at(row.id) } else { not gap.starts_at(row.id) }
  }
}

pub spec fn Row.makes_sense_at(self, rows: [Row], site: Site) -> Bool {
  every scope: Scope {
    @entry(scope).has_usable_numbers()
      and makes_sense(rows, site, :curvature(@curvature.rule(scope)))
      and makes_sense(rows, site, :gap(@gap.rule(scope)))
      and makes_sense(rows, site, :material(@material.rule(scope)))
  }
}

pub spec fn rules_make_sense(rows: [Row]) -> Bool {
  every at, row in rows { row.makes_sense_at(rows, Site.of_row(at)) }
}

// What every edit keeps true of a lens's rows, and the solver, a flip and a freeze rely on.
pub spec fn are_sound(rows: [Row]) -> Bool {
  rows.size > 0 and ids_are_distinct(rows) and links_are_whole(rows) and rules_make_sense(rows)
}

// One cell now has this rule, or none, for one scope. The rest of the row is as it was.
pub spec fn Row.rewrites(self, before: Row, column: Column, scope: Scope, rule: Rule?) -> Bool {
  @id == before.id and @name == before.name and every other_column: Column {
    every other_scope: Scope {
      is_edited = other_column == column and other_scope == scope
      expected = if is_edited { rule } else { before.written(other_column, other_scope) }
      identical(@written(other_column, other_scope), expected)
    }
  }
}

// Two rows have the same shared rules, and the same rules in each zoom setting but this one.
pub spec fn Row.differs_only_in(self, zoom: ZoomId, other: Row) -> Bool {
  every scope: Scope {
    scope == :zoom(zoom) or identical(@entry(scope), other.entry(scope))
  }
}

// Each of a row's rules is as it was, or is the one that `source` had.
pub spec fn Row.reuses(self, before: Row, source: Scope) -> Bool {
  @id == before.id
    and @curvature.reuses(before.curvature, source)
    and @gap.reuses(before.gap, source)
    and @material.reuses(before.material, source)
}

pub proof fn reused_rules_stay_sound(before: [Row], after: [Row], source: Scope) {
  require are_sound(before), after.size == before.size
  require every at, row in after { row.reuses(before[at], source) }

  claim are_sound(after)

  prove every at, row in before { after[at].id == row.id }
  prove every at, row in after { row.makes_sense_at(before, Site.of_row(at)) }
}

pub proof fn inserting_keeps_sense(before: [Row], after: [Row], added: Size) {
  require are_sound(before), added < after.size
  require identical(after.without(added), before), not has_surface(before, after[added].id)
  require after[added].links_into(before)
  require after[added].makes_sense_at(before, Site { is_object: false, gap_end: added }), added > 0

  claim rules_make_sense(after)

  // No rule names the new surface, so it doesn't matter which side of a gap that's on.
  prove every row in after { not row.relies_on(after[added].id) }
}

pub proof fn sound_rows_give_a_table(rows: [Row], scope: Scope, entries: [Entry]) {
  require are_sound(rows)
  require entries.size == rows.size,
    every at, entry in entries { identical(entry, rows[at].entry(scope)) }

  claim is_table(entries)

  prove every at, row in rows { entries[at].id == row.id and place_in(entries, row.id) == at }
  prove every at, entry in entries {
    every column: Column { links_are_placed(entries, at, entry.rule(column)) }
  } by {
    prove every id in links_in(entry) { rows[at].relies_on(id) }
    prove has_surfaces_for(rows, entry.rule(column))
    prove makes_sense(rows, Site.of_row(at), entry.rule(column))
  }
}

// Whether an edit may put a rule at a site.
pub spec fn is_allowed(rows: [Row], site: Site, rule: Rule) -> Bool {
  rule.has_usable_numbers() and has_surfaces_for(rows, rule) and makes_sense(rows, site, rule)
}

pub spec fn has_surfaces_for(rows: [Row], rule: Rule) -> Bool {
  every id: SurfaceId {
    if rule.needs_row(id) or (rule is :gap(gap) and gap.ends_at(id)) { has_surface(rows, id) }
  }
}

pub spec fn names_relying_on(rows: [Row], low: Size, high: Size) -> [Text] {
  require low <= high < rows.size

  kept = rows[..low] + rows[high + 1..]
  kept.filter(row => rows[low..=high].any(gone => row.relies_on(gone.id))).map(row => row.name)
}

// Every surface that an entry's rules mention.
spec fn links_in(entry: Entry) -> [SurfaceId] {
  var links: [SurfaceId] = []
  if entry.curvature is :pickup(pickup) { links = links + [pickup.source] }
  if entry.gap is :pickup(pickup) { links = links + [pickup.source] }
  if entry.gap is :length(length) { links = links + [length.from, length.to] }
  if entry.gap is :focus(target) { links = links + [target] }
  if entry.gap is :slide(slide) { links = links + [slide.target] }
  if entry.material is :pickup(source) { links = links + [source] }
  links
}
