// Checks and times long tables: relays in which each element copies the one before it.
#include <chrono>
#include <cmath>
#include <cstdio>

#include "lens.hpp"

using namespace lens;

// Each stage is a singlet with a focal length of 100, which images one field stop on the next at
// equal size. Either every stage has a focus solve, which is the slowest kind of table, or only the
// last does.
static void run_relay(int stages, bool solves_each_stage, int repeats) {
  Lens design;
  design.set_gap(object, 200.0);
  auto first = design.insert(image_plane, {"front 1", 0.02, 6.0, Material{"glass", 1.5}});
  auto front = first;
  for (int stage = 1; stage < stages; stage++) {
    auto back = design.insert(image_plane, {"back " + std::to_string(stage), 0.0, 196.0});
    auto stop = design.insert(image_plane, {"stop " + std::to_string(stage), 0.0, 200.0});
    if (solves_each_stage) design.set_gap(back, Focus{stop});
    front = design.insert(image_plane, {"front " + std::to_string(stage + 1), Pickup{front},
                                        Pickup{front}, SameAs{front}});
  }
  design.insert(image_plane, {"last", 0.0, Focus{}});

  auto start = std::chrono::steady_clock::now();
  for (int i = 0; i < repeats; i++) {
    design.set_curvature(first, 0.02);
    auto solved = design.resolve(design.zooms()[0]);
    if (std::abs(solved.image_plane_position.number.value() - (402.0 * stages - 200)) > 1e-6) {
      throw std::logic_error("the relay is out of focus");
    }
  }
  std::chrono::duration<double, std::micro> spent = std::chrono::steady_clock::now() - start;
  std::printf("%5d rows, %4d focus solves: %.1f us to edit and resolve\n", 3 * stages,
              solves_each_stage ? stages : 1, spent.count() / repeats);
}

// The same relay, in which a singlet slides between its two stops. It's at life size, where its two
// positions merge, so this is where the rounding of a long table could lose them. Either every
// stage slides, or only the last does.
static void run_slides(int stages, bool slides_each_stage, int repeats) {
  Lens design;
  design.set_gap(object, 200.0);
  SurfaceId from = object, stop = object, back = object;
  for (int stage = 1; stage <= stages; stage++) {
    auto number = std::to_string(stage);
    from = stop;
    design.insert(image_plane, {"front " + number, 0.02, 6.0, Material{"glass", 1.5}});
    back = design.insert(image_plane, {"back " + number, 0.0, 196.0});
    stop = design.insert(image_plane, {"stop " + number, 0.0, 200.0});
    if (slides_each_stage || stage == stages) {
      design.set_gap(from, Slide{0, 396, stop});
      design.set_gap(back, Length{from, stop, 402});
    }
  }

  auto start = std::chrono::steady_clock::now();
  for (int i = 0; i < repeats; i++) {
    design.set_gap(back, Length{from, stop, 402});
    auto solved = design.resolve(design.zooms()[0]);
    if (std::abs(solved.surfaces[3 * stages - 1].gap.number.value() - 196) > 1e-6) {
      throw std::logic_error("the slide is out of place");
    }
  }
  std::chrono::duration<double, std::micro> spent = std::chrono::steady_clock::now() - start;
  std::printf("%5d rows, %4d slides: %.1f us to edit and resolve\n", 3 * stages,
              slides_each_stage ? stages : 1, spent.count() / repeats);

  start = std::chrono::steady_clock::now();
  design.freeze(back, Column::gap);
  spent = std::chrono::steady_clock::now() - start;
  std::printf("%24s %.1f us to freeze a follower\n", "", spent.count());

  design.set_gap(back, Length{from, stop, 401.9999});
  if (design.resolve(design.zooms()[0]).faults.size() != 1) {
    throw std::logic_error("a near miss was taken for a focus");
  }
}

// Each gap copies the one behind it, so the search for an order goes as deep as the table is long.
static void run_chain(int rows) {
  Lens design;
  auto last = design.insert(image_plane, {"0", 0.0, 1.0});
  auto first = last;
  for (int row = 1; row < rows; row++) {
    first = design.insert(first, {std::to_string(row), 0.0, Pickup{first, 1, 1}});
  }
  if (design.resolve(design.zooms()[0]).surfaces[1].gap.number != rows) {
    throw std::logic_error("the chain of copies is wrong");
  }

  design.set_gap(last, Pickup{first});
  if (design.resolve(design.zooms()[0]).faults.size() != static_cast<std::size_t>(rows)) {
    throw std::logic_error("not all of the circle is reported");
  }
}

// Each zoom setting has another object distance, so all but the first get their own frozen focus.
static void run_zooms(int settings) {
  Lens design;
  design.insert(image_plane, {"front", 0.02, 6.0, Material{"glass", 1.5}});
  auto back = design.insert(image_plane, {"back", 0.0, Focus{}});
  ZoomId first = design.zooms()[0];
  for (int i = 1; i < settings; i++) design.set_gap(object, 200.0 + i, design.add_zoom(first));

  auto start = std::chrono::steady_clock::now();
  design.freeze(back, Column::gap);
  std::chrono::duration<double, std::micro> spent = std::chrono::steady_clock::now() - start;
  std::printf("%5d zoom settings: %.1f us to freeze\n", settings, spent.count());
  for (ZoomId zoom : design.zooms()) {
    if (design.entries(zoom)[2].has_own_gap != (zoom != first)) {
      throw std::logic_error("the wrong settings have their own frozen value");
    }
  }
}

int main() {
  run_relay(20, false, 10000);
  run_relay(10000, false, 3);
  run_relay(1000, true, 3);
  run_slides(20, false, 10000);
  run_slides(10000, false, 3);
  run_slides(1000, true, 1);
  run_chain(10000);
  run_zooms(10000);
}
