// Builds a small zoom lens, edits it, and prints what the library works out.
#include <cstdio>

#include "lens.hpp"

using namespace lens;

static std::string text(const Value &value) {
  if (value.fault) return message(value.fault->cause);
  char digits[32];
  std::snprintf(digits, sizeof digits, "%.6g", *value.number);
  return digits;
}

static void print_table(const Prescription &solved) {
  const char *format = "  %-16s%10s%10s  %s\n";
  std::printf(format, "surface", "curvature", "gap", "material");
  for (const auto &row : solved.surfaces) {
    std::printf(format, row.name.c_str(), text(row.curvature).c_str(), text(row.gap).c_str(),
                row.material.value_or(text(row.index)).c_str());
  }
}

static void print_zooms(const char *title, const Lens &design) {
  std::printf("\n%s\n", title);
  int number = 0;
  for (ZoomId zoom : design.zooms()) {
    auto solved = design.resolve(zoom);
    std::printf("  zoom %d: focal length %s, image position %s\n", ++number,
                text(solved.focal_length).c_str(), text(solved.image_position).c_str());
  }
}

int main() {
  Lens design;
  auto add = [&](const Surface &surface) { return design.insert(image_plane, surface); };

  // The variator moves between two fixed elements, and the image plane follows the focus.
  auto front = add({"front 1", 0.016, 5.0, Material{"N-BK7", 1.5168}});
  auto front_back = add({"front 2", 0.0, 10.0});
  auto variator = add({"variator 1", -0.02, 2.0, Material{"F2", 1.62}});
  auto variator_back = add({"variator 2", Pickup{variator, -1}});
  auto rear = add({"rear 1", 0.012, Pickup{front}, SameAs{front}});
  auto rear_back = add({"rear 2", -0.04, Focus{}});
  design.set_gap(variator_back, Length{front, rear, 70});

  ZoomId wide = design.zooms()[0], middle = design.add_zoom(wide), tele = design.add_zoom(wide);
  design.set_gap(front_back, 30.0, middle);
  design.set_gap(front_back, 50.0, tele);

  std::puts("Zoom 1:");
  print_table(design.resolve(wide));
  print_zooms("At each setting:", design);

  // Here the sensor stays 135 behind the front, and the rear element slides to keep focus on it.
  Lens camera = design;
  camera.set_gap(variator_back, Slide{0, 70});
  camera.set_gap(rear_back, Length{front, image_plane, 135});
  std::puts("\nZoom 1 of a copy whose rear element slides:");
  print_table(camera.resolve(wide));
  print_zooms("At each setting:", camera);
  camera.set_gap(variator_back, Slide{20, 70}, tele);
  print_zooms("With too little travel in zoom 3:", camera);

  design.insert(rear, {"stop", 0.0, 4.0});
  design.flip(rear, rear_back);
  std::puts("\nZoom 1, with a stop inserted and the rear element flipped:");
  print_table(design.resolve(wide));

  try {
    design.remove(front, front_back);
  } catch (const Refused &refused) {
    std::printf("\nDeleting the front element:\n  %s\n", refused.what());
  }

  // With the back focus frozen, an error in a curvature shows as an image that's off its plane.
  Lens built = design;
  built.freeze(rear, Column::gap);
  built.set_curvature(front, 0.0161);
  std::puts("\nWith the back focus frozen, and the front curvature off by 0.0001:");
  int number = 0;
  for (ZoomId zoom : built.zooms()) {
    auto solved = built.resolve(zoom);
    std::printf("  zoom %d: image plane %s, image position %s\n", ++number,
                text(solved.image_plane_position).c_str(), text(solved.image_position).c_str());
  }

  design.set_gap(front_back, Pickup{variator_back}, tele);
  print_zooms("With two gaps that depend on each other in zoom 3:", design);
  try {
    design.freeze(front_back, Column::gap);
  } catch (const Refused &refused) {
    std::printf("\nFreezing one of those gaps:\n  %s\n", refused.what());
  }
}
