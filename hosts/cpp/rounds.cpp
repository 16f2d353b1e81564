// Checks that an optimizer's round, which is an edit and a resolve, reuses the last round's memory.
//
// If a round frees too much, glibc returns it to the system, and the next round takes a page fault
// for each page. That can add more than half to its time. So this counts the faults, which unlike
// the time don't depend on how busy the machine is.
#include <sys/resource.h>
#include <sys/wait.h>
#include <unistd.h>

#include <algorithm>
#include <array>
#include <cmath>
#include <cstdio>
#include <cstdlib>
#include <random>

#include "lens.hpp"

using namespace lens;

// The limits on faults are for glibc's allocator. With another, only the answers are checked.
#ifdef __GLIBC__
constexpr bool has_limits = true;
#else
constexpr bool has_limits = false;
#endif

// A program that builds a row of like elements, of which the last keeps focus, and optimizes it.
struct Caller {
  int elements;
  bool types_backs = false;  // Otherwise each back copies its front.
  bool keeps_answer = false;
  bool keeps_copy = false;
  std::size_t name_padding = 0, glass_padding = 0;
  std::size_t bytes_per_element = 0, bytes_per_round = 0;  // Memory of its own, which it keeps.
};

// The last round's answer, and the median round's page faults.
struct Outcome { double last_gap, focal_length; long faults; };

static long faults_so_far() {
  rusage usage;
  getrusage(RUSAGE_SELF, &usage);
  return usage.ru_minflt;
}

static Outcome run(const Caller &caller) {
  Lens design;
  std::vector<std::string> own;
  Material glass{"g" + std::string(caller.glass_padding, '-'), 1.5};
  SurfaceId front = object, back = object;
  for (int i = 0; i < caller.elements; i++) {
    auto name = std::to_string(i) + std::string(caller.name_padding, '-');
    front = design.insert(image_plane, {"f" + name, 0.001, 2.0, glass});
    auto curvature = caller.types_backs ? CurvatureRule{-0.001} : Pickup{front, -1};
    back = design.insert(image_plane, {"b" + name, curvature, 1.0});
    if (caller.bytes_per_element > 0) own.emplace_back(caller.bytes_per_element, '-');
  }
  design.set_gap(back, Focus{});

  std::optional<Lens> saved;
  if (caller.keeps_copy) saved.emplace(design);

  Prescription kept;
  Outcome outcome{};
  std::array<long, 41> faults;
  for (long &count : faults) {
    long before = faults_so_far();
    design.set_curvature(front, 0.002);
    auto solved = design.resolve(design.zooms()[0]);
    outcome.last_gap = solved.surfaces.back().gap.number.value();
    outcome.focal_length = solved.focal_length.number.value();
    if (caller.keeps_answer) kept = std::move(solved);
    if (caller.bytes_per_round > 0) own.emplace_back(caller.bytes_per_round, '-');
    count = faults_so_far() - before;
  }
  std::sort(faults.begin(), faults.end());
  outcome.faults = faults[faults.size() / 2];
  return outcome;
}

// The allocator adapts to what it has seen, so each caller needs a process of its own.
static Outcome run_alone(const Caller &caller) {
  int ends[2];
  if (pipe(ends) != 0) throw std::runtime_error("can't make a pipe");

  Outcome outcome;
  if (fork() == 0) {
    outcome = run(caller);
    std::_Exit(write(ends[1], &outcome, sizeof outcome) != sizeof outcome);
  }
  close(ends[1]);
  if (read(ends[0], &outcome, sizeof outcome) != sizeof outcome) {
    throw std::runtime_error("a caller didn't finish");
  }
  close(ends[0]);
  wait(nullptr);
  return outcome;
}

// A caller that only builds its table and drops each answer should take few faults.
static bool check_plain(const Caller &caller, double last_gap, double focal_length) {
  constexpr long most_faults = 300;

  Outcome outcome = run_alone(caller);
  std::fprintf(stderr, "%5d elements: gap %.4f, focal length %.4f, %ld page faults a round\n",
               caller.elements, outcome.last_gap, outcome.focal_length, outcome.faults);
  return std::abs(outcome.last_gap - last_gap) <= 5e-5 &&
         std::abs(outcome.focal_length - focal_length) <= 5e-5 &&
         (!has_limits || outcome.faults <= most_faults);
}

// Where a caller's blocks happen to lie decides whether its memory is returned, so any one may be
// unlucky. But callers of every kind should take few faults on average.
static bool check_drawn() {
  constexpr int caller_count = 48;
  constexpr double most_faults_per_1000_rows = 40;

  std::mt19937 random;
  auto sometimes_below = [&](std::size_t limit) { return random() % 2 ? random() % limit : 0; };
  double mean = 0;
  for (int i = 0; i < caller_count; i++) {
    Caller caller{1000 + static_cast<int>(random() % 5000)};
    caller.types_backs = random() % 2;
    caller.keeps_answer = random() % 2;
    caller.keeps_copy = random() % 2;
    caller.name_padding = sometimes_below(60);
    caller.glass_padding = sometimes_below(40);
    caller.bytes_per_element = sometimes_below(200);
    caller.bytes_per_round = sometimes_below(2000);
    mean += 1000.0 * run_alone(caller).faults / (2 * caller.elements) / caller_count;
  }
  std::fprintf(stderr, "%5d callers: %.1f page faults a round for each 1,000 rows\n", caller_count,
               mean);
  return !has_limits || mean <= most_faults_per_1000_rows;
}

int main() {
  bool passed = check_plain({6000}, 44.4889, 63.7741);
  passed &= check_plain({10000}, -54.4104, -74.9162);
  passed &= check_plain({1000}, 19.8602, -51.1297);
  passed &= check_plain({6000, true}, 45.5010, 65.2250);
  passed &= check_plain({30}, 6.3538, 48.3213);
  passed &= check_drawn();
  if (!passed) std::fputs("rounds.cpp: a wrong answer, or too many page faults\n", stderr);
  return passed ? 0 : 1;
}
