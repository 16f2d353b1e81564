// The C++17 interface to the lens table. It wraps the generated lens.h in types that own their
// memory, and turns each refusal into an exception.
#pragma once

#include <cstdint>
#include <optional>
#include <stdexcept>
#include <string>
#include <utility>
#include <variant>
#include <vector>

// Otherwise lens.h's types are hidden, and gcc warns about every class that holds one.
#ifndef STET_HIDES_NOTHING
#define STET_HIDES_NOTHING
#endif
#include "lens.h"

namespace lens {

// An id stands for the same thing through every edit, in a lens and in all its copies. One of those
// that hasn't that thing refuses the id. Lenses that were each started from nothing may share ids.
enum class SurfaceId : std::int64_t {};
enum class ZoomId : std::int64_t {};

inline constexpr SurfaceId object{lens_object_id};
inline constexpr SurfaceId image_plane{lens_image_plane_id};

// A zoom setting, for its own rules, or `shared` for those that all the settings start from.
using Scope = std::optional<ZoomId>;
inline constexpr Scope shared;

enum class Column {
  curvature = lens_Column_curvature,
  gap = lens_Column_gap,
  material = lens_Column_material,
};

// There's no catalog of glasses, so a name has to come with its index.
struct Material {
  Material() = default;
  Material(std::string name, double index) : name(std::move(name)), index(index) {}
  std::string name = "air";
  double index = 1;
};

// Holds the distance between two surfaces.
struct Length {
  Length() = default;
  Length(SurfaceId from, SurfaceId to, double total) : from(from), to(to), total(total) {}
  SurfaceId from, to;
  double total;
};

// Keeps the image on the target, by the smallest gap from `least` to `most` that does. Up to three
// copied gaps or held lengths in its circle move with it. With an extreme magnification even the
// best gap may leave the image off the target, which Prescription::image_position shows.
struct Slide {
  Slide(double least, double most, SurfaceId target = image_plane)
      : least(least), most(most), target(target) {}
  double least, most;
  SurfaceId target;
};

struct SameAs { SurfaceId source; };                                // Another surface's material.
struct Pickup { SurfaceId source; double scale = 1, offset = 0; };  // scale * its value + offset.
struct Infinite {};                                                 // For the object's gap alone.
struct Focus { SurfaceId target = image_plane; };                   // Keeps the image here.

using CurvatureRule = std::variant<double, Pickup>;
using GapRule = std::variant<double, Infinite, Pickup, Length, Focus, Slide>;
using MaterialRule = std::variant<Material, SameAs>;

// The gap and the material are those that follow the surface.
struct Surface {
  std::string name;
  CurvatureRule curvature = 0.0;
  GapRule gap = 0.0;
  MaterialRule material = Material{};
};

struct Entry : Surface {
  SurfaceId id;
  bool has_own_curvature, has_own_gap, has_own_material;
};

enum class Cause {
  circular = lens_Cause_circular,
  no_focus = lens_Cause_no_focus,
  out_of_range = lens_Cause_out_of_range,
};

// A few words to show in place of a number.
std::string message(Cause cause);

struct CellId { SurfaceId surface; Column column; };

// `origin` is the cell to mend. It's absent if only a position or a focal length overflowed.
struct Fault { Cause cause; std::optional<CellId> origin; };

// Has either a number or a fault. The number is never NaN, and is positive infinity for something
// that's infinitely far away, on either side.
struct Value { std::optional<double> number; std::optional<Fault> fault; };

struct ResolvedSurface {
  SurfaceId id;
  std::string name;
  Value curvature, gap;
  std::optional<std::string> material;
  Value index, position;
};

// One zoom setting, as it was when it was resolved. The object is the first of the surfaces, and
// positions are measured from the second.
struct Prescription {
  std::vector<ResolvedSurface> surfaces;
  Value focal_length;
  Value image_position;        // Where the image really forms.
  Value image_plane_position;  // Where the last gap ends.
  std::vector<Fault> faults;   // Empty if every value has a number.
};

// A call was refused, and the lens is unchanged.
struct Refused : std::runtime_error {
  using std::runtime_error::runtime_error;
  int reason = 0;                  // One of lens.h's constants, such as lens_Refusal_in_use.
  std::vector<std::string> names;  // The surfaces that stand in the way of a removal or a flip.
};

// Its calls throw Refused, or std::invalid_argument for a name that isn't UTF-8 or a column that
// doesn't exist. As with a standard container, several threads may read one at once, as long as
// none edits it.
class Lens {
 public:
  // Starts with one zoom setting, and an object at infinity in air.
  Lens();
  Lens(const Lens &other);
  // To undo, or to keep a trial, assign a copy. The ids of what's dropped aren't given out again.
  Lens &operator=(const Lens &other);
  ~Lens();

  SurfaceId insert(SurfaceId before, const Surface &surface);
  void remove(SurfaceId first, SurfaceId last);
  void flip(SurfaceId first, SurfaceId last);
  void rename(SurfaceId surface, const std::string &name);

  void set_curvature(SurfaceId surface, const CurvatureRule &rule, Scope scope = shared);
  void set_gap(SurfaceId surface, const GapRule &rule, Scope scope = shared);
  void set_material(SurfaceId surface, const MaterialRule &rule, Scope scope = shared);
  void clear_own(SurfaceId surface, Column column, ZoomId zoom);
  // Fixes a cell at what it now shows in each zoom setting. This is refused if it has no number in
  // one of them, or if a slide would then move.
  void freeze(SurfaceId surface, Column column);

  ZoomId add_zoom(ZoomId like);
  void remove_zoom(ZoomId zoom);

  std::vector<ZoomId> zooms() const;
  std::vector<Entry> entries(Scope scope = shared) const;
  Prescription resolve(ZoomId zoom) const;

 private:
  void set(SurfaceId surface, const lens_Rule &rule, Scope scope);

  lens_Lens handle_;
};

}  // namespace lens
