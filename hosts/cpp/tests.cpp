// Tests the built library from C++.
#include <cmath>
#include <cstdio>
#include <cstdlib>
#include <map>
#include <mutex>
#include <random>
#include <set>
#include <thread>
#include <utility>

// This runs before any initializer in lens.hpp would, as a global in another file may.
static std::size_t rows_in_a_singlet();
static const std::size_t rows_before_main = rows_in_a_singlet();

#include "lens.hpp"

using namespace lens;
using Names = std::vector<std::string>;

#define CHECK(...) check((__VA_ARGS__), __LINE__, #__VA_ARGS__)

static void check(bool holds, int line, const char *text) {
  if (holds) return;
  std::fprintf(stderr, "tests.cpp:%d: failed: %s\n", line, text);
  std::exit(1);
}

static bool is_near(const Value &value, double expected, double tolerance = 1e-9) {
  return value.number && !value.fault && std::abs(*value.number - expected) <= tolerance;
}

template <class Error = Refused, class Call>
static Error thrown_by(Call call) {
  try {
    call();
  } catch (const Error &error) {
    return error;
  }
  throw std::logic_error("the call should have thrown");
}

// A plano-convex element with a focal length of 100.
struct Singlet {
  Lens design;
  ZoomId wide = design.zooms()[0];
  SurfaceId front = design.insert(image_plane, {"front", 0.02, 6.0, Material{"glass", 1.5}});
  SurfaceId back = design.insert(image_plane, {"back", 0.0, Focus{}});
};

static std::size_t rows_in_a_singlet() { return Singlet{}.design.entries().size(); }

// An id that the compiler knows can't be read too early.
static_assert(object != image_plane && Focus{}.target == image_plane);

static void a_global_can_build_a_lens() { CHECK(rows_before_main == 3); }

// The well-known 50 mm f/5 sample design, with its indexes at 550 nm.
static void cooke_triplet_has_its_nominal_focal_length() {
  Lens design;
  auto crown = design.insert(image_plane, {"1", 1 / 22.01359, 3.25896, Material{"SK16", 1.62261}});
  design.insert(image_plane, {"2", 1 / -435.76044, 6.00755});
  design.insert(image_plane, {"3", 1 / -22.21328, 0.99997, Material{"F2", 1.62366}});
  design.insert(image_plane, {"4", 1 / 20.29192, 4.75041});
  design.insert(image_plane, {"5", 1 / 79.68360, 2.95208, SameAs{crown}});
  design.insert(image_plane, {"6", 1 / -18.39533, Focus{}});
  auto solved = design.resolve(design.zooms()[0]);
  CHECK(is_near(solved.focal_length, 50, 0.01) && solved.faults.empty());
  CHECK(is_near(solved.image_position, solved.image_plane_position.number.value()));
  CHECK(solved.surfaces[5].material == "SK16" && is_near(solved.surfaces[5].index, 1.62261));
  CHECK(solved.surfaces[0].gap.number == INFINITY);
}

static void rules_read_back_as_they_were_set() {
  auto [design, wide, front, back] = Singlet{};
  design.set_curvature(back, Pickup{front, -2, 0.5}, wide);
  design.set_gap(front, Length{front, image_plane, 70}, wide);
  design.set_gap(back, Pickup{front, 3, 4});
  design.set_material(object, SameAs{front}, wide);
  design.rename(back, "Rückseite");

  auto rows = design.entries(wide);
  auto pickup = std::get<Pickup>(rows[2].curvature);
  auto length = std::get<Length>(rows[1].gap);
  CHECK(pickup.source == front && pickup.scale == -2 && pickup.offset == 0.5);
  CHECK(length.from == front && length.to == image_plane && length.total == 70);
  CHECK(std::get<Pickup>(rows[2].gap).offset == 4 && std::holds_alternative<Infinite>(rows[0].gap));
  CHECK(std::get<SameAs>(rows[0].material).source == front);
  CHECK(std::get<Material>(rows[1].material).name == "glass");
  CHECK(rows[2].has_own_curvature && rows[1].has_own_gap && rows[0].has_own_material);
  CHECK(rows[2].id == back && rows[2].name == "Rückseite" && !rows[2].has_own_gap);
  CHECK(std::get<double>(design.entries()[1].gap) == 6);
  CHECK(std::get<Focus>(Singlet{}.design.entries()[2].gap).target == image_plane);
}

// Whether `Rule{parts...}` compiles.
template <class Rule, class... Parts, class = decltype(Rule{std::declval<Parts>()...})>
static bool can_write(Parts...) { return true; }
template <class Rule>
static bool can_write(...) { return false; }

static void a_rule_needs_its_number() {
  CHECK(can_write<Material>("N-BK7", 1.5168) && !can_write<Material>("N-BK7"));
  CHECK(can_write<Length>(object, image_plane, 70.0) && !can_write<Length>(object, image_plane));
  CHECK(can_write<Slide>(0.0, 70.0) && !can_write<Slide>(70.0) && !can_write<Slide>());
}

static void a_slide_is_set_read_back_and_solved() {
  Singlet s;
  auto reticle = s.design.insert(image_plane, {"reticle", 0.0, Slide{-1, 2}});
  s.design.set_gap(s.back, Slide{10, 200, reticle}, s.wide);
  auto own = std::get<Slide>(s.design.entries(s.wide)[2].gap);
  auto inserted = std::get<Slide>(s.design.entries()[3].gap);
  CHECK(own.least == 10 && own.most == 200 && own.target == reticle);
  CHECK(inserted.least == -1 && inserted.most == 2 && inserted.target == image_plane);

  auto reason = [&](Slide bad) { return thrown_by([&] { s.design.set_gap(s.back, bad); }).reason; };
  CHECK(reason({70, 0}) == lens_Refusal_backward_travel);
  CHECK(reason({0, INFINITY}) == lens_Refusal_bad_number);
  CHECK(reason({0, 70, s.back}) == lens_Refusal_misplaced_rule);

  auto solved = s.design.resolve(s.wide);
  CHECK(is_near(solved.surfaces[2].gap, 96) && is_near(solved.surfaces[3].gap, 0));
}

static void each_column_is_frozen_and_read_back() {
  auto [design, wide, front, back] = Singlet{};
  auto tele = design.add_zoom(wide);
  auto window = design.insert(image_plane, {"window", Pickup{front}, Pickup{front}, SameAs{front}});
  design.set_material(front, Material{"F2", 1.62}, tele);
  for (int n = 0; n < 3; n++) design.freeze(window, Column{n});
  design.remove(front, back);

  auto row = design.entries(tele)[1];
  CHECK(std::get<double>(row.curvature) == 0.02 && std::get<double>(row.gap) == 6);
  CHECK(std::get<Material>(row.material).name == "F2");
  CHECK(!row.has_own_curvature && !row.has_own_gap && row.has_own_material);
}

static void a_refused_freeze_says_why() {
  Singlet s;
  s.design.insert(image_plane, {"second", 0.02, 6.0, SameAs{s.front}});
  auto last = s.design.insert(image_plane, {"last", 0.0, Length{s.front, image_plane, 150}});
  auto refusal = [&](SurfaceId id) { return thrown_by([&] { s.design.freeze(id, Column::gap); }); };
  CHECK(refusal(image_plane).reason == lens_Refusal_end_of_table);
  CHECK(refusal(SurfaceId{-1}).reason == lens_Refusal_unknown_surface);
  CHECK(refusal(last).reason == lens_Refusal_no_number);

  // In parallel light, only the held length tells the slide where to be.
  s.design.set_gap(object, 100.0);
  s.design.set_gap(s.back, Slide{0, 70});
  CHECK(refusal(last).reason == lens_Refusal_moves_slide);
  CHECK(std::string(refusal(last).what()) ==
        "the freeze would move a slide, or lose its focus, in the zoom setting with id 0");
}

static void zoom_settings_and_copies_are_separate() {
  auto [design, wide, front, back] = Singlet{};
  auto tele = design.add_zoom(wide);
  design.set_curvature(front, 0.01, tele);
  CHECK(is_near(design.resolve(wide).focal_length, 100));

  Lens saved;
  saved = design;
  design.clear_own(front, Column::curvature, tele);
  design.flip(front, back);
  design.remove_zoom(wide);
  auto row = design.resolve(tele).surfaces[2];
  CHECK(row.id == front && row.name == "front" && is_near(row.curvature, -0.02));
  CHECK(is_near(row.gap, 100) && is_near(row.position, 6));
  CHECK(design.zooms() == std::vector{tele});
  CHECK(is_near(saved.resolve(tele).focal_length, 200));
}

static void an_undone_surfaces_id_never_finds_another() {
  Singlet s;
  Lens saved = s.design;
  auto stop = s.design.insert(s.front, {"stop"});
  s.design = saved;
  s.design.insert(image_plane, {"window"});
  CHECK(thrown_by([&] { s.design.remove(stop, stop); }).reason == lens_Refusal_unknown_surface);
}

static void no_id_comes_twice_through_random_undos_and_redos() {
  std::mt19937 random;
  Lens design;
  std::vector<Lens> history{design};
  std::set<SurfaceId> surfaces{object, image_plane};
  std::set<ZoomId> zooms{design.zooms()[0]};
  for (int step = 0; step < 1000; step++) {
    switch (random() % 4) {
      case 0:
        CHECK(surfaces.insert(design.insert(image_plane, {std::to_string(step)})).second);
        break;
      case 1:
        CHECK(zooms.insert(design.add_zoom(design.zooms()[0])).second);
        break;
      case 2:
        history.push_back(design);
        break;
      default:
        const Lens &saved = random() % 10 == 0 ? design : history[random() % history.size()];
        auto last = saved.entries().back();
        design = saved;
        CHECK(design.entries().back().id == last.id && design.entries().back().name == last.name);
        CHECK(design.zooms() == saved.zooms());
    }
  }
}

static Lens camera() {
  Lens design;
  design.set_gap(object, 10000.0);
  auto s = design.insert(image_plane, {"S", 0.0, Slide{0, 2}});
  design.insert(image_plane, {"A", 0.25, 1.0, Material{"N-BK7", 1.5168}});
  design.insert(image_plane, {"B", -0.25, Length{s, image_plane, 5.5}});
  return design;
}

static void an_id_from_before_a_trial_was_assigned_is_unknown() {
  Lens design = camera(), trial = design;
  auto s = design.entries()[1].id;
  auto first = design.zooms()[0];
  auto x = design.insert(image_plane, {"X", 0.0, 1.0});
  auto y = trial.insert(image_plane, {"Y", 0.0, 2.0});
  auto dropped = design.add_zoom(first), kept = trial.add_zoom(first);
  design = trial;

  CHECK(thrown_by([&] { design.set_gap(x, 7.0); }).reason == lens_Refusal_unknown_surface);
  CHECK(thrown_by([&] { design.insert(image_plane, {"Z", Pickup{x}}); }).reason ==
        lens_Refusal_unknown_surface);
  CHECK(thrown_by([&] { design.resolve(dropped); }).reason == lens_Refusal_unknown_zoom);
  for (ZoomId zoom : {first, kept}) CHECK(is_near(design.resolve(zoom).surfaces[4].gap, 2));

  design.rename(s, "stop");
  design.rename(y, "window");
  CHECK(design.entries()[1].name == "stop" && design.entries()[4].name == "window");
}

static void copies_of_copies_outlive_their_original_and_share_no_new_id() {
  std::optional<Lens> design = camera();
  Lens first = *design, second = first;
  design.reset();
  auto x = first.insert(image_plane, {"X"}), y = second.insert(image_plane, {"Y"});
  CHECK(x != y);
  CHECK(thrown_by([&] { second.rename(x, "Z"); }).reason == lens_Refusal_unknown_surface);

  second = first;
  second.rename(x, "Z");
  CHECK(thrown_by([&] { second.rename(y, "W"); }).reason == lens_Refusal_unknown_surface);
}

// Threads copy, assign, destroy and add to their own lenses, and trade them through a shared one.
// Each surface has a name of its own, so an id has to have the same name wherever it's seen.
static void no_id_stands_for_two_things_among_copies(int thread_count) {
  enum class Step { insert, add_zoom, assign, construct, assign_to_new, give, take };
  // An insertion is drawn twice as often as any other step.
  static constexpr Step steps[] = {Step::insert, Step::insert, Step::add_zoom, Step::assign,
                                   Step::construct, Step::assign_to_new, Step::give, Step::take};
  Lens traded = camera();
  std::mutex lock;
  std::map<SurfaceId, std::string> names;
  std::set<ZoomId> zooms{traded.zooms()[0]};
  auto run = [&, start = traded](int thread) {
    std::mt19937 random(thread);
    std::vector<std::optional<Lens>> lenses(4, start);
    for (int turn = 0; turn < 1500; turn++) {
      auto &mine = lenses[random() % 4];
      const Lens other = *lenses[random() % 4];
      std::optional<ZoomId> added;
      auto name = std::to_string(turn * thread_count + thread);
      Step step = steps[random() % std::size(steps)];
      if (step == Step::insert) mine->insert(image_plane, {name});
      if (step == Step::add_zoom) added = mine->add_zoom(mine->zooms()[0]);
      if (step == Step::assign) *mine = random() % 4 == 0 ? start : other;
      if (step == Step::construct) mine.emplace(other);
      if (step == Step::assign_to_new) mine.emplace() = other;

      std::lock_guard guard(lock);
      if (step == Step::give) traded = *mine;
      if (step == Step::take) *mine = traded;
      if (added) CHECK(zooms.insert(*added).second);
      for (const Entry &row : mine->entries()) {
        CHECK(names.emplace(row.id, row.name).first->second == row.name);
      }
    }
  };

  std::vector<std::thread> threads;
  for (int thread = 0; thread < thread_count; thread++) threads.emplace_back(run, thread);
  for (auto &thread : threads) thread.join();
}

static void threads_that_insert_at_once_get_different_ids() {
  const Lens design;
  std::vector<std::vector<SurfaceId>> given(4);
  std::vector<std::thread> threads;
  for (auto &ids : given) {
    threads.emplace_back([&design, &ids] {
      for (int i = 0; i < 5000; i++) ids.push_back(Lens(design).insert(image_plane, {"X"}));
    });
  }
  for (auto &thread : threads) thread.join();

  std::set<SurfaceId> all;
  for (auto &ids : given) all.insert(ids.begin(), ids.end());
  CHECK(all.size() == 4 * 5000);
}

static void a_circle_has_faults_in_place_of_numbers() {
  auto [design, wide, front, back] = Singlet{};
  design.set_gap(front, Pickup{back});
  auto solved = design.resolve(wide);
  CHECK(!solved.surfaces[2].gap.number && !solved.focal_length.number && solved.faults.size() == 2);

  auto fault = solved.surfaces[2].gap.fault.value();
  CHECK(fault.cause == Cause::circular && message(fault.cause) == "circular");
  CHECK(fault.origin && fault.origin->surface == back && fault.origin->column == Column::gap);
}

static void unsolvable_and_overflowing_values_have_their_own_faults() {
  auto [design, wide, front, back] = Singlet{};
  design.set_gap(object, 100.0);
  auto solved = design.resolve(wide);
  CHECK(solved.image_position.number == INFINITY && !solved.image_plane_position.number);
  CHECK(solved.faults.size() == 1 && solved.faults[0].cause == Cause::no_focus);

  design.set_gap(object, Infinite{});
  CHECK(is_near(design.resolve(wide).surfaces[2].gap, 96));

  design.set_gap(front, 1e308);
  design.set_gap(back, 1e308);
  auto fault = design.resolve(wide).image_plane_position.fault.value();
  CHECK(fault.cause == Cause::out_of_range && !fault.origin);
}

static void bad_calls_throw() {
  Singlet s;
  auto reticle = s.design.insert(image_plane, {"reticle"});
  auto window = s.design.insert(image_plane, {"window", Pickup{reticle}});
  s.design.set_gap(s.back, Focus{reticle});

  auto refused = thrown_by([&] { s.design.remove(reticle, reticle); });
  CHECK(refused.reason == lens_Refusal_in_use && refused.names == Names{"back", "window"});
  CHECK(refused.what() == std::string("can't delete what these surfaces rely on: back, window"));
  CHECK(thrown_by([&] { s.design.flip(s.back, window); }).names == Names{"back"});
  CHECK(thrown_by([&] { s.design.set_gap(s.back, NAN); }).reason == lens_Refusal_bad_number);
  CHECK(thrown_by([&] { s.design.insert(s.back, {"back"}); }).reason == lens_Refusal_name_taken);
  CHECK(thrown_by([&] { s.design.resolve(ZoomId{-1}); }).reason == lens_Refusal_unknown_zoom);
  CHECK(thrown_by([&] { s.design.entries(ZoomId{-1}); }).reason == lens_Refusal_unknown_zoom);
  thrown_by<std::invalid_argument>([&] { s.design.rename(s.back, "R\xfc"); });
  thrown_by<std::invalid_argument>([&] { s.design.set_material(s.back, Material{"\xff", 1.5}); });
  thrown_by<std::invalid_argument>([&] { s.design.clear_own(s.back, Column{3}, s.wide); });

  s.design.remove(window, window);
  CHECK(s.design.entries().size() == 4);
}

// These are all the enums that a caller passes in. The C interface has one byte for each.
static void an_enum_value_with_no_name_throws() {
  Singlet s;
  s.design.set_curvature(s.front, 0.01, s.wide);
  for (int n = -256; n <= 512; n++) {
    if (0 <= n && n < 3) continue;
    thrown_by<std::invalid_argument>([&] { s.design.clear_own(s.front, Column{n}, s.wide); });
    thrown_by<std::invalid_argument>([&] { s.design.freeze(s.front, Column{n}); });
    thrown_by<std::invalid_argument>([&] { message(Cause{n}); });
  }
  CHECK(s.design.entries(s.wide)[1].has_own_curvature);

  for (int n = 0; n < 3; n++) {
    s.design.clear_own(s.front, Column{n}, s.wide);
    CHECK(!message(Cause{n}).empty());
  }
}

static void threads_read_one_lens_and_edit_their_own_copies() {
  const Singlet s;
  std::vector<std::thread> threads;
  for (double focal_length : {50.0, 80.0, 200.0, 400.0}) {
    threads.emplace_back([&s, focal_length] {
      for (int i = 0; i < 500; i++) {
        Lens trial = s.design;
        trial.set_curvature(s.front, 2 / focal_length);
        CHECK(is_near(trial.resolve(s.wide).focal_length, focal_length));
        CHECK(is_near(s.design.resolve(s.wide).focal_length, 100));
      }
    });
  }
  for (auto &thread : threads) thread.join();
}

int main() {
  a_global_can_build_a_lens();
  cooke_triplet_has_its_nominal_focal_length();
  rules_read_back_as_they_were_set();
  a_rule_needs_its_number();
  a_slide_is_set_read_back_and_solved();
  each_column_is_frozen_and_read_back();
  a_refused_freeze_says_why();
  zoom_settings_and_copies_are_separate();
  an_undone_surfaces_id_never_finds_another();
  no_id_comes_twice_through_random_undos_and_redos();
  an_id_from_before_a_trial_was_assigned_is_unknown();
  copies_of_copies_outlive_their_original_and_share_no_new_id();
  for (int threads : {1, 4}) no_id_stands_for_two_things_among_copies(threads);
  threads_that_insert_at_once_get_different_ids();
  a_circle_has_faults_in_place_of_numbers();
  unsolvable_and_overflowing_values_have_their_own_faults();
  bad_calls_throw();
  an_enum_value_with_no_name_throws();
  threads_read_one_lens_and_edit_their_own_copies();
  std::puts("The C++ tests passed.");
}
