// Converts between lens.hpp's types and the library's. All the logic is in the library, apart
// from the counters of serials.
#include "lens.hpp"

#include <atomic>
#include <cmath>
#include <memory>
#include <utility>

namespace lens {
namespace {

// The whole program's serials for new ids, which start past the ids that a new lens has. The
// comment on `Lens` in lens.stet says why a lens has counters of its own too.
std::atomic<std::int64_t> surface_serial{lens_image_plane_id + 1};
std::atomic<std::int64_t> zoom_serial{lens_first_zoom_id + 1};

// Frees a result of the library's when it goes out of scope, even if copying that result throws.
template <class T>
using Dropper = std::unique_ptr<T, void (*)(T *)>;

template <class... Cases>
struct Match : Cases... { using Cases::operator()...; };
template <class... Cases>
Match(Cases...) -> Match<Cases...>;

lens_SurfaceId to_c(SurfaceId id) { return {static_cast<std::int64_t>(id)}; }
lens_ZoomId to_c(ZoomId id) { return {static_cast<std::int64_t>(id)}; }

// The result borrows the string, as does any rule that's built from it.
lens_Text to_c(const std::string &text) {
  if (!lens_is_utf8({reinterpret_cast<const std::uint8_t *>(text.data()), text.size()})) {
    throw std::invalid_argument("a name has to be UTF-8");
  }
  return {text.data(), text.size(), 0};
}

// An enum can hold any int, and the library would stop the program for one that it doesn't know.
lens_Column to_c(Column column) {
  switch (column) {
    case Column::curvature:
    case Column::gap:
    case Column::material: return static_cast<lens_Column>(column);
  }
  throw std::invalid_argument("there's no such column");
}

lens_Cause to_c(Cause cause) {
  switch (cause) {
    case Cause::circular:
    case Cause::no_focus:
    case Cause::out_of_range: return static_cast<lens_Cause>(cause);
  }
  throw std::invalid_argument("there's no such cause");
}

lens_Scope to_c(Scope scope) {
  if (scope) return {.kind = lens_Scope_zoom, .zoom = to_c(*scope)};
  return {.kind = lens_Scope_shared, .zoom = {}};
}

lens_Pickup to_c(Pickup pickup) {
  return {.source = to_c(pickup.source), .scale = pickup.scale, .offset = pickup.offset};
}

lens_Length to_c(Length length) {
  return {.from = to_c(length.from), .to = to_c(length.to), .total = length.total};
}

lens_Slide to_c(Slide slide) {
  return {.target = to_c(slide.target), .least = slide.least, .most = slide.most};
}

lens_Material to_c(const Material &material) {
  return {.name = to_c(material.name), .index = material.index};
}

lens_CurvatureRule to_c(const CurvatureRule &rule) {
  using C = lens_CurvatureRule;
  return std::visit(Match{
    [](double curvature) { return C{.kind = lens_CurvatureRule_fixed, .fixed = curvature}; },
    [](Pickup pickup) { return C{.kind = lens_CurvatureRule_pickup, .pickup = to_c(pickup)}; },
  }, rule);
}

lens_GapRule to_c(const GapRule &rule) {
  using C = lens_GapRule;
  return std::visit(Match{
    [](double gap) { return C{.kind = lens_GapRule_fixed, .fixed = gap}; },
    [](Infinite) { return C{.kind = lens_GapRule_infinite, .fixed = {}}; },
    [](Pickup pickup) { return C{.kind = lens_GapRule_pickup, .pickup = to_c(pickup)}; },
    [](Length length) { return C{.kind = lens_GapRule_length, .length = to_c(length)}; },
    [](Focus focus) { return C{.kind = lens_GapRule_focus, .focus = to_c(focus.target)}; },
    [](Slide slide) { return C{.kind = lens_GapRule_slide, .slide = to_c(slide)}; },
  }, rule);
}

lens_MaterialRule to_c(const MaterialRule &rule) {
  using C = lens_MaterialRule;
  return std::visit(Match{
    [](const Material &fixed) { return C{.kind = lens_MaterialRule_fixed, .fixed = to_c(fixed)}; },
    [](SameAs same) { return C{.kind = lens_MaterialRule_pickup, .pickup = to_c(same.source)}; },
  }, rule);
}

SurfaceId from_c(lens_SurfaceId id) { return SurfaceId{id.number}; }
ZoomId from_c(lens_ZoomId id) { return ZoomId{id.number}; }
std::string from_c(const lens_Text &text) { return {text.data, text.data + text.size}; }
Pickup from_c(const lens_Pickup &c) { return {from_c(c.source), c.scale, c.offset}; }
Length from_c(const lens_Length &c) { return {from_c(c.from), from_c(c.to), c.total}; }
Slide from_c(const lens_Slide &c) { return {c.least, c.most, from_c(c.target)}; }

CurvatureRule from_c(const lens_CurvatureRule &rule) {
  if (rule.kind == lens_CurvatureRule_pickup) return from_c(rule.pickup);
  return rule.fixed;
}

GapRule from_c(const lens_GapRule &rule) {
  switch (rule.kind) {
    case lens_GapRule_fixed: return rule.fixed;
    case lens_GapRule_infinite: return Infinite{};
    case lens_GapRule_pickup: return from_c(rule.pickup);
    case lens_GapRule_length: return from_c(rule.length);
    case lens_GapRule_focus: return Focus{from_c(rule.focus)};
    case lens_GapRule_slide: return from_c(rule.slide);
  }
  throw std::logic_error("lens.cpp is older than the library");
}

MaterialRule from_c(const lens_MaterialRule &rule) {
  if (rule.kind == lens_MaterialRule_pickup) return SameAs{from_c(rule.pickup)};
  return Material{from_c(rule.fixed.name), rule.fixed.index};
}

Entry from_c(const lens_Entry &c) {
  return {{from_c(c.name), from_c(c.curvature), from_c(c.gap), from_c(c.material)},
          from_c(c.id), c.has_own_curvature, c.has_own_gap, c.has_own_material};
}

Fault from_c(const lens_Fault &fault) {
  if (!fault.origin.is_some) return {Cause{fault.cause}, std::nullopt};
  const lens_CellId &origin = fault.origin.value;
  return {Cause{fault.cause}, CellId{from_c(origin.surface), Column{origin.column}}};
}

Value from_c(const lens_Value &value) {
  if (value.kind == lens_Value_known) return {value.known, std::nullopt};
  if (value.kind == lens_Value_infinite) return {INFINITY, std::nullopt};
  return {std::nullopt, from_c(value.unresolved)};
}

ResolvedSurface from_c(const lens_ResolvedSurface &c) {
  std::optional<std::string> material;
  if (c.material.is_some) material = from_c(c.material.value);
  return {from_c(c.id), from_c(c.name), from_c(c.curvature), from_c(c.gap),
          std::move(material), from_c(c.index), from_c(c.position)};
}

template <class List>
auto vector_from_c(const List &list) {
  std::vector<decltype(from_c(*list.data))> items;
  items.reserve(list.size);
  for (std::size_t i = 0; i < list.size; i++) items.push_back(from_c(list.data[i]));
  return items;
}

[[noreturn]] void throw_refused(lens_Refusal &refusal) {
  Dropper<lens_Refusal> drop_refusal(&refusal, lens_drop_Refusal);
  lens_Text text = lens_Refusal_message(&refusal);
  Dropper<lens_Text> drop_text(&text, lens_drop_Text);

  Refused error(from_c(text));
  error.reason = refusal.kind;
  if (refusal.kind == lens_Refusal_in_use) {
    error.names = vector_from_c(refusal.in_use);
  } else if (refusal.kind == lens_Refusal_breaks_solves) {
    error.names = vector_from_c(refusal.breaks_solves);
  }
  throw error;
}

void check(lens_NothingOrRefusal result) {
  if (result.kind == lens_NothingOrRefusal_failed) throw_refused(result.failed);
}

}  // namespace

std::string message(Cause cause) {
  lens_Str text = lens_Cause_message(to_c(cause));
  return {text.data, text.size};
}

Lens::Lens() { lens_Lens_new(&handle_); }
Lens::Lens(const Lens &other) { lens_Lens_duplicate(&other.handle_, &handle_); }
Lens::~Lens() { lens_drop_Lens(&handle_); }

Lens &Lens::operator=(const Lens &other) {
  if (this != &other) lens_Lens_restore(&handle_, &other.handle_);
  return *this;
}

SurfaceId Lens::insert(SurfaceId before, const Surface &surface) {
  auto c_before = to_c(before);
  lens_Surface c_surface{.name = to_c(surface.name), .curvature = to_c(surface.curvature),
                         .gap = to_c(surface.gap), .material = to_c(surface.material)};
  auto result = lens_Lens_insert(&handle_, &c_before, &c_surface, surface_serial++);
  if (result.kind == lens_SurfaceIdOrRefusal_failed) throw_refused(result.failed);
  return from_c(result.ok);
}

void Lens::remove(SurfaceId first, SurfaceId last) {
  auto c_first = to_c(first), c_last = to_c(last);
  check(lens_Lens_remove(&handle_, &c_first, &c_last));
}

void Lens::flip(SurfaceId first, SurfaceId last) {
  auto c_first = to_c(first), c_last = to_c(last);
  check(lens_Lens_flip(&handle_, &c_first, &c_last));
}

void Lens::rename(SurfaceId surface, const std::string &name) {
  auto c_surface = to_c(surface);
  auto c_name = to_c(name);
  check(lens_Lens_rename(&handle_, &c_surface, {c_name.data, c_name.size}));
}

void Lens::set(SurfaceId surface, const lens_Rule &rule, Scope scope) {
  auto c_surface = to_c(surface);
  auto c_scope = to_c(scope);
  check(lens_Lens_set(&handle_, &c_surface, &rule, &c_scope));
}

void Lens::set_curvature(SurfaceId surface, const CurvatureRule &rule, Scope scope) {
  set(surface, {.kind = lens_Rule_curvature, .curvature = to_c(rule)}, scope);
}

void Lens::set_gap(SurfaceId surface, const GapRule &rule, Scope scope) {
  set(surface, {.kind = lens_Rule_gap, .gap = to_c(rule)}, scope);
}

void Lens::set_material(SurfaceId surface, const MaterialRule &rule, Scope scope) {
  set(surface, {.kind = lens_Rule_material, .material = to_c(rule)}, scope);
}

void Lens::clear_own(SurfaceId surface, Column column, ZoomId zoom) {
  auto c_surface = to_c(surface);
  auto c_zoom = to_c(zoom);
  check(lens_Lens_clear_own(&handle_, &c_surface, to_c(column), &c_zoom));
}

void Lens::freeze(SurfaceId surface, Column column) {
  auto c_surface = to_c(surface);
  check(lens_Lens_freeze(&handle_, &c_surface, to_c(column)));
}

ZoomId Lens::add_zoom(ZoomId like) {
  auto c_like = to_c(like);
  auto result = lens_Lens_add_zoom(&handle_, &c_like, zoom_serial++);
  if (result.kind == lens_ZoomIdOrRefusal_failed) throw_refused(result.failed);
  return from_c(result.ok);
}

void Lens::remove_zoom(ZoomId zoom) {
  auto c_zoom = to_c(zoom);
  check(lens_Lens_remove_zoom(&handle_, &c_zoom));
}

std::vector<ZoomId> Lens::zooms() const { return vector_from_c(lens_Lens_zoom_ids(&handle_)); }

std::vector<Entry> Lens::entries(Scope scope) const {
  auto c_scope = to_c(scope);
  auto result = lens_Lens_entries(&handle_, &c_scope);
  if (result.kind == lens_EntryListOrRefusal_failed) throw_refused(result.failed);
  Dropper<lens_EntryList> drop(&result.ok, lens_drop_EntryList);
  return vector_from_c(result.ok);
}

Prescription Lens::resolve(ZoomId zoom) const {
  auto c_zoom = to_c(zoom);
  auto result = lens_Lens_resolve(&handle_, &c_zoom);
  if (result.kind == lens_PrescriptionOrRefusal_failed) throw_refused(result.failed);
  Dropper<lens_Prescription> c(&result.ok, lens_drop_Prescription);
  return {vector_from_c(c->surfaces), from_c(c->focal_length), from_c(c->image_position),
          from_c(c->image_plane_position), vector_from_c(c->faults)};
}

}  // namespace lens
