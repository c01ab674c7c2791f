// Scans simulated scenes, and compares the library's answers with what the beams really hit.
#include <cstdio>
#include <cstdlib>
#include <cstring>
#include <span>
#include <thread>

#include "roadsplit.h"
#include "simulator.hpp"

#define CHECK(condition) check(condition, #condition, __func__, __LINE__)

static void check(bool holds, const char *condition, const char *test, int line) {
  if (holds) return;
  std::fprintf(stderr, "tests.cpp:%d: %s: expected %s\n", line, test, condition);
  std::_Exit(1);
}

using Points = std::span<const roadsplit_Point>;

// A sweep that has been split. Making one checks that each point came back once, and in order.
struct Split : sim::Sweep {
  std::vector<roadsplit_Direction> directions;
  roadsplit_Counts counts;

  Split(const sim::Scene &scene, const sim::Car &car, size_t wedges = 360)
      : Sweep(sim::scan(scene, car)), directions(wedges) {
    const roadsplit_Motion motion = car.motion();
    const auto result = roadsplit_split(&car.settings, &motion, {points.data(), points.size()},
                                        {directions.data(), directions.size()});
    CHECK(result.kind == roadsplit_CountsOrProblem_ok);
    counts = result.ok;
    CHECK(counts.ground + counts.obstacle + counts.overhead + counts.own == std::ssize(points));

    std::vector<int> times_seen(points.size());
    for (const auto &point : points) CHECK(++times_seen.at(point.id) == 1);
    for (Points group : {ground(), obstacles(), overhead(), own()}) {
      CHECK(std::ranges::is_sorted(group, {}, &roadsplit_Point::id));
    }
  }

  Points ground() const { return Points(points).first(counts.ground); }
  Points obstacles() const { return Points(points).subspan(counts.ground, counts.obstacle); }
  Points overhead() const {
    return Points(points).subspan(counts.ground + counts.obstacle, counts.overhead);
  }
  Points own() const { return Points(points).last(counts.own); }
  double true_height(const roadsplit_Point &point) const { return hits[point.id].position[2]; }
};

static const sim::Car swerving = {.speed = 25, .yaw_rate = 0.3};
static const double highest_step = swerving.settings.step_allowance + swerving.noise;

static sim::Scene ramp(double start, double grade) {
  return {.road = {{-1000, 0}, {start, 0}, {start + 200, 200 * grade}}, .boxes = {}};
}

static void points_come_back_where_they_really_are() {
  const sim::Car car = {.speed = 40, .yaw_rate = -1.2, .noise = 0};
  const Split split({.boxes = {{{30, -20, 0}, {31, 20, 5}}}}, car);
  const sim::Vec scanner = car.scanner_at(0);
  for (const auto &point : split.points) {
    const sim::Vec real = split.hits[point.id].position;
    CHECK(std::hypot(scanner[0] + point.x - real[0], scanner[1] + point.y - real[1],
                     scanner[2] + point.z - real[2]) < 1e-4);
  }
}

static void rolling_hills_are_all_ground() {
  const std::vector<sim::Knot> road = {{-200, 8}, {-40, -1}, {-10, 0}, {8, 0},
                                       {30, 2.2}, {50, 2.8}, {200, 20}};
  const Split split({.road = road, .boxes = {}}, swerving);
  CHECK(split.ground().size() == split.points.size());
  CHECK(split.directions[0].verdict == roadsplit_Verdict_clear);
  CHECK(split.directions[0].clear_distance > 100);
}

static void steep_ramps_are_not_ground() {
  for (double grade : {0.2, 0.4, 1.0}) {
    for (double start : {8, 20, 40}) {
      const Split split(ramp(start, grade), swerving);
      CHECK(split.directions[0].verdict == roadsplit_Verdict_blocked);

      // A wedge that crosses the ramp at a slant climbs it more gently, so look only ahead.
      for (const auto &point : split.ground()) {
        if (std::abs(point.y) < point.x / 10) CHECK(split.true_height(point) <= highest_step);
      }
    }
  }
}

static void faces_and_tops_of_boxes_are_not_ground() {
  for (double height : {0.3, 0.6, 1.5, 6.0}) {
    for (double x : {6, 8, 12, 20}) {
      const Split split({.boxes = {{{x, -2, 0}, {x + 15, 2, height}}}}, swerving);
      for (const auto &point : split.ground()) CHECK(split.true_height(point) <= highest_step);

      const roadsplit_Direction ahead = split.directions[0];
      CHECK(ahead.verdict == roadsplit_Verdict_blocked && ahead.obstacle_distance.is_some);
      CHECK(std::abs(ahead.obstacle_distance.value - (x - swerving.settings.scanner.x)) < 0.03);
      CHECK(0 < ahead.clear_distance && ahead.clear_distance <= ahead.obstacle_distance.value);
    }
  }
}

static void a_curb_is_ground() {
  const Split split({.boxes = {{{-100, 4, 0}, {100, 50, 0.12}}}}, swerving);
  CHECK(split.ground().size() == split.points.size());
}

static void the_road_is_not_clear_across_a_trench() {
  const std::vector<sim::Knot> road = {{-200, 0},   {10, 0}, {10.01, -2},
                                       {11.99, -2}, {12, 0}, {200, 0}};
  const Split split({.road = road, .boxes = {}}, swerving);
  CHECK(split.directions[0].verdict == roadsplit_Verdict_blocked);
  CHECK(split.directions[0].clear_distance <= 10 - swerving.settings.scanner.x);
}

static void only_a_low_bridge_blocks_the_road() {
  const Split high({.boxes = {{{20, -9, 2.7}, {26, 9, 5}}}}, swerving);
  CHECK(high.obstacles().empty() && !high.overhead().empty());
  CHECK(high.directions[0].clear_distance > 100);

  const Split low({.boxes = {{{20, -9, 2.2}, {26, 9, 5}}}}, swerving);
  CHECK(low.directions[0].verdict == roadsplit_Verdict_blocked);
  for (const auto &point : low.overhead()) {
    CHECK(low.true_height(point) > swerving.settings.headroom - swerving.noise);
  }
}

static void a_car_on_a_hidden_hill_is_not_overhead() {
  const sim::Box low_car = {{16, -0.9, 0}, {20.5, 0.9, 1.4}};
  const sim::Box high_car = {{16, -0.9, 0.3}, {20.5, 0.9, 1.4}};  // Road is seen under this one.
  const sim::Box pedestrian = {{16, -0.25, 0}, {16.3, 0.25, 1.7}};
  const sim::Box cone = {{16, -0.15, 0}, {16.3, 0.15, 0.7}};
  const double hill_start = 25;
  for (const sim::Box &in_front : {low_car, high_car, pedestrian, cone}) {
    for (double grade : {0.04, 0.06, 0.08, 0.1}) {
      for (double x : {60, 80, 100}) {
        const double road = (x - hill_start) * grade;
        sim::Scene scene = ramp(hill_start, grade);
        scene.boxes = {in_front, {{x, -0.9, road + 0.3}, {x + 4.5, 0.9, road + 1.5}}};
        const Split split(scene, {.speed = 20});

        // A pedestrian or a cone only hides the wedge that's straight ahead.
        const auto is_ahead = [](const roadsplit_Point &point) {
          return std::abs(std::atan2(point.y, point.x)) < sim::pi / 360;
        };
        CHECK(std::ranges::none_of(split.overhead(), is_ahead));

        const auto is_on_stopped_car = [&](const roadsplit_Point &point) {
          const sim::Hit &hit = split.hits[point.id];
          return is_ahead(point) && !hit.is_road && hit.position[0] > hill_start;
        };
        CHECK(std::ranges::any_of(split.points, is_on_stopped_car));

        // Farther out, only one beam may hit it, and then it can pass for ground.
        if (x == 60) CHECK(std::ranges::none_of(split.ground(), is_on_stopped_car));
      }
    }
  }
}

// From 56 m, only one beam may hit the back of the car, and the next passes under it.
static void the_road_is_not_clear_through_a_stopped_car_or_a_boom() {
  for (double speed : {0, 20}) {
    const sim::Car car = {.speed = speed};
    const auto is_blocked_by = [&](const sim::Box &box) {
      const roadsplit_Direction ahead = Split({.boxes = {box}}, car).directions[0];
      const double distance = box.low[0] - car.settings.scanner.x;
      return ahead.verdict == roadsplit_Verdict_blocked &&
             std::abs(ahead.obstacle_distance.value - distance) < 0.03;
    };

    for (double x = 20; x <= 72; ++x) CHECK(is_blocked_by({{x, -0.9, 0.3}, {x + 4.5, 0.9, 1.4}}));
    for (double x = 57; x <= 59; ++x) CHECK(is_blocked_by({{x, -3, 0.9}, {x + 0.1, 3, 1.1}}));
  }
}

static void directions_with_no_returns_are_unknown() {
  const Split half({.road = {{3, 0}, {200, 0}}, .boxes = {}}, swerving);
  CHECK(half.directions[0].verdict == roadsplit_Verdict_clear);
  for (int behind = 90; behind <= 270; ++behind) {
    CHECK(half.directions[behind].verdict == roadsplit_Verdict_unknown);
    CHECK(half.directions[behind].clear_distance == 0);
  }

  const Split empty({.road = {}, .boxes = {}}, swerving);
  for (const auto &direction : empty.directions) CHECK(direction.verdict == roadsplit_Verdict_unknown);
}

static void a_refused_sweep_is_untouched() {
  Split split({}, swerving);
  split.points[70].time = NAN;
  const auto before = split.points;
  const roadsplit_Motion motion = swerving.motion();
  const auto result = roadsplit_split(&swerving.settings, &motion, {split.points.data(), before.size()},
                                      {split.directions.data(), split.directions.size()});

  CHECK(result.kind == roadsplit_CountsOrProblem_failed);
  CHECK(result.failed.kind == roadsplit_Problem_bad_point && result.failed.bad_point == 70);
  CHECK(std::memcmp(split.points.data(), before.data(), Points(before).size_bytes()) == 0);
  for (const auto &direction : split.directions) CHECK(direction.verdict == roadsplit_Verdict_unknown);
}

static void threads_can_split_at_once() {
  const Split alone(ramp(8, 0.4), swerving);
  std::vector<std::jthread> threads;
  for (int i = 0; i < 4; ++i) {
    threads.emplace_back([&] {
      const Split split(ramp(8, 0.4), swerving);
      CHECK(std::ranges::equal(as_bytes(Points(split.points)), as_bytes(Points(alone.points))));
    });
  }
}

// This would take hours if any stage compared every pair of points in a wedge.
static void millions_of_points_fit_in_one_wedge() {
  const Split split(ramp(8, 0.4), {.beams = 512, .columns = 8192}, 1);
  CHECK(split.points.size() > 3'000'000);
  CHECK(split.directions[0].verdict == roadsplit_Verdict_blocked);
}

using Waypoints = std::vector<roadsplit_Waypoint>;

static roadsplit_Path path(const Waypoints &waypoints, double longest_gap = 10, double width = 2) {
  return {{waypoints.data(), waypoints.size()}, width, longest_gap};
}

// Asks about paths, and checks that all else comes back as it does without them.
static std::vector<roadsplit_PathAnswer> ask(const sim::Scene &scene, const sim::Car &car,
                                             const std::vector<roadsplit_Path> &paths,
                                             size_t wedges = 360) {
  std::vector<roadsplit_Point> points = sim::scan(scene, car).points;
  std::vector<roadsplit_Direction> directions(wedges);
  std::vector<roadsplit_PathAnswer> answers(paths.size());
  const roadsplit_Motion motion = car.motion();
  const auto result = roadsplit_split_with_paths(
      &car.settings, &motion, {points.data(), points.size()}, {directions.data(), wedges},
      {paths.data(), paths.size()}, {answers.data(), answers.size()});
  CHECK(result.kind == roadsplit_CountsOrProblem_ok);

  const Split plain(scene, car, wedges);
  CHECK(std::memcmp(&result.ok, &plain.counts, sizeof plain.counts) == 0);
  CHECK(std::ranges::equal(as_bytes(Points(points)), as_bytes(Points(plain.points))));
  CHECK(std::ranges::equal(directions, plain.directions, [](const auto &a, const auto &b) {
    return a.verdict == b.verdict && a.clear_distance == b.clear_distance;
  }));
  return answers;
}

static void a_person_off_center_blocks_the_path() {
  const sim::Scene scene = {.boxes = {{{21.2, 0.5, 0}, {21.5, 0.9, 1.7}}}};
  CHECK(Split(scene, swerving).directions[0].clear_distance > 100);

  const auto answer = ask(scene, swerving, {path({{2.5, 0}, {32.5, 0}})})[0];
  CHECK(answer.verdict == roadsplit_Verdict_blocked && answer.obstacle_distance.is_some);
  CHECK(std::abs(answer.obstacle_distance.value - 17.5) < 0.03);
  CHECK(14 < answer.clear_distance && answer.clear_distance <= answer.obstacle_distance.value);
}

static void a_tree_beyond_a_bend_leaves_the_path_clear() {
  const sim::Scene scene = {.boxes = {{{26, -0.3, 0}, {26.6, 0.3, 8}}}};
  CHECK(Split(scene, swerving).directions[0].verdict == roadsplit_Verdict_blocked);

  const auto answer = ask(scene, swerving, {path({{2.5, 0}, {15, 0}, {31, 12}})})[0];
  CHECK(answer.verdict == roadsplit_Verdict_clear && !answer.obstacle_distance.is_some);
  CHECK(answer.clear_distance == 32.5f);
}

// This test and the next have README.md's figures.
static void more_directions_see_past_a_person_beside_the_path() {
  const sim::Scene scene = {.boxes = {{{21.2, 1.2, 0}, {21.5, 1.6, 1.7}}}};
  const Waypoints ahead = {{2.5, 0}, {32.5, 0}};
  CHECK(ask(scene, {}, {path(ahead)}, 360)[0].verdict == roadsplit_Verdict_unknown);
  CHECK(ask(scene, {}, {path(ahead)}, 720)[0].verdict == roadsplit_Verdict_clear);

  // This leaves wedges empty. 3,600 wouldn't, since each column then lies on the edge between two.
  CHECK(ask(scene, {}, {path(ahead)}, 3000)[0].clear_distance == 0);
}

static void a_longer_gap_sees_farther() {
  const std::pair<double, double> figures[] = {{3, 0}, {5, 28}, {10, 35}, {20, 46}};
  for (const auto &[gap, clear_distance] : figures) {
    const auto answer = ask({}, {}, {path({{2.5, 0}, {200, 0}}, gap)})[0];
    CHECK(answer.verdict == roadsplit_Verdict_unknown);
    CHECK(std::round(answer.clear_distance) == clear_distance);
  }
}

// This test and the next have limits that README.md gives.
static void a_path_is_clear_over_a_sheer_drop() {
  const sim::Scene scene = {.road = {{-200, 0}, {11.2, 0}, {11.201, -0.5}, {200, -0.5}}, .boxes = {}};
  CHECK(ask(scene, {}, {path({{2.5, 0}, {27.5, 0}}, 6)})[0].verdict == roadsplit_Verdict_clear);
}

static void slopes_go_by_the_axes_of_the_car() {
  const auto verdict_with_nose_up = [](double degrees) {
    const double sine = std::sin(degrees * sim::pi / 180), cosine = std::cos(degrees * sim::pi / 180);
    sim::Scene scene = ramp(11.2, 0.16);
    for (sim::Knot &knot : scene.road) {
      knot = {knot.x * cosine + knot.z * sine, knot.z * cosine - knot.x * sine};
    }
    return ask(scene, {}, {path({{2.5, 0}, {27.5, 0}}, 6)})[0].verdict;
  };

  CHECK(verdict_with_nose_up(0) == roadsplit_Verdict_blocked);
  CHECK(verdict_with_nose_up(2) == roadsplit_Verdict_clear);
}

// The first path is as long as any can be, and has as many legs. The rest are as wide.
static void a_million_waypoints_and_thousands_of_paths_fit_in_one_call() {
  Waypoints shuffling;
  for (int i = 0; i <= 1'000'000; ++i) shuffling.push_back({10 + 0.001 * (i % 2), 0});
  const Waypoints across = {{-500, 0}, {500, 0}};
  std::vector<roadsplit_Path> paths(2000, path(across, 1000, 1000));
  paths[0] = path(shuffling);

  const auto answers = ask({.boxes = {{{-20, 8, 0}, {20, 9, 2}}}}, swerving, paths);
  CHECK(answers[0].verdict == roadsplit_Verdict_clear && answers[0].clear_distance == 1000);
  CHECK(answers.back().verdict == roadsplit_Verdict_blocked && answers.back().clear_distance == 0);
}

static void just_the_returns_from_the_car_are_its_own() {
  const sim::Scene scene = {.boxes = {{{3.8, -0.2, 0}, {4, 0.2, 1.7}}}};  // 10 cm off the bumper.
  for (const sim::Car &car : {sim::Car{}, swerving, sim::Car{.speed = 40, .yaw_rate = -1.2}}) {
    const Split split(scene, sim::with_body(car));
    CHECK(split.counts.own > 1000);
    CHECK(split.counts.own == std::ranges::count_if(split.hits, &sim::Hit::is_own));
    for (const auto &point : split.own()) CHECK(split.hits[point.id].is_own);
    CHECK(std::abs(split.directions[0].obstacle_distance.value - 2.6) < 0.03);
  }
}

static void the_hood_blocks_nothing_but_still_hides_the_road() {
  const Waypoints ahead = {{2.5, 0}, {27.5, 0}};
  for (const sim::Car &car : {sim::Car{}, swerving, sim::Car{.speed = -10}}) {
    for (const auto &direction : Split({}, sim::with_body(car)).directions) {
      CHECK(direction.verdict != roadsplit_Verdict_blocked);
    }
    CHECK(ask({}, sim::with_body(car), {path(ahead)})[0].verdict == roadsplit_Verdict_clear);
  }

  // These are README.md's figures.
  const auto answers = ask({}, sim::with_body({}), {path(ahead, 5), path(ahead, 6)});
  CHECK(answers[0].verdict == roadsplit_Verdict_unknown && answers[0].clear_distance == 0);
  CHECK(answers[1].verdict == roadsplit_Verdict_clear);
}

#pragma GCC diagnostic push
#pragma GCC diagnostic ignored "-Wmissing-field-initializers"
static void settings_that_do_not_mention_a_body_have_none() {
  sim::Car car = sim::with_body({});
  car.settings = {{1.2, 0, 1.8}, 0.15, 0.15, 2.5};
  const Split split({}, car);
  CHECK(split.own().empty() && split.directions[0].verdict == roadsplit_Verdict_blocked);
}
#pragma GCC diagnostic pop

// Callers log these numbers, so a new problem goes last.
static_assert(roadsplit_Problem_bad_motion == 5 && roadsplit_Problem_bad_point == 6 &&
              roadsplit_Problem_bad_path == 8 && roadsplit_Problem_bad_body == 9);

int main() {
  points_come_back_where_they_really_are();
  rolling_hills_are_all_ground();
  steep_ramps_are_not_ground();
  faces_and_tops_of_boxes_are_not_ground();
  a_curb_is_ground();
  the_road_is_not_clear_across_a_trench();
  only_a_low_bridge_blocks_the_road();
  a_car_on_a_hidden_hill_is_not_overhead();
  the_road_is_not_clear_through_a_stopped_car_or_a_boom();
  directions_with_no_returns_are_unknown();
  a_refused_sweep_is_untouched();
  threads_can_split_at_once();
  millions_of_points_fit_in_one_wedge();
  a_person_off_center_blocks_the_path();
  a_tree_beyond_a_bend_leaves_the_path_clear();
  more_directions_see_past_a_person_beside_the_path();
  a_longer_gap_sees_farther();
  a_path_is_clear_over_a_sheer_drop();
  slopes_go_by_the_axes_of_the_car();
  a_million_waypoints_and_thousands_of_paths_fit_in_one_call();
  just_the_returns_from_the_car_are_its_own();
  the_hood_blocks_nothing_but_still_hides_the_road();
  settings_that_do_not_mention_a_body_have_none();
  std::puts("The C++ tests passed.");
}
