// Checks that 20 paths at most double a call's time, whatever order the points come in.
#include <cstdio>
#include <ctime>

#include "roadsplit.h"
#include "simulator.hpp"

using Points = std::vector<roadsplit_Point>;
using Waypoints = std::vector<roadsplit_Waypoint>;
using Paths = std::vector<roadsplit_Path>;

static bool has_failed = false;

// Scans a scene from a parked car, column by column, and turns it to the left by `bearing`.
static Points scan(const sim::Scene &scene, int columns, double bearing) {
  Points points = sim::scan(scene, {.beams = 128, .columns = columns}).points;
  for (auto &point : points) {
    const double x = point.x, y = point.y;
    point.x = x * std::cos(bearing) - y * std::sin(bearing);
    point.y = x * std::sin(bearing) + y * std::cos(bearing);
  }
  return points;
}

static Waypoints from_scanner(double bearing, double spacing) {
  Waypoints waypoints;
  for (int i = 0; i < 50; ++i) {
    waypoints.push_back({i * spacing * std::cos(bearing), i * spacing * std::sin(bearing)});
  }
  return waypoints;
}

// This is the processor's time, which other work on the machine barely changes.
static double milliseconds(Points points, const Paths &paths) {
  const sim::Car car;
  const roadsplit_Motion motion = car.motion();
  std::vector<roadsplit_Direction> directions(360);
  std::vector<roadsplit_PathAnswer> answers(paths.size());
  const std::clock_t start = std::clock();
  const auto result = roadsplit_split_with_paths(
      &car.settings, &motion, {points.data(), points.size()}, {directions.data(), directions.size()},
      {paths.data(), paths.size()}, {answers.data(), answers.size()});
  has_failed |= result.kind != roadsplit_CountsOrProblem_ok;
  return 1000.0 * (std::clock() - start) / CLOCKS_PER_SEC;
}

// A machine's speed drifts, so this times the two calls in turn, and goes by the median round.
static void compare(const char *order, const Points &points, const Paths &paths) {
  struct Round { double without, with; };
  std::array<Round, 9> rounds;
  for (Round &round : rounds) round = {milliseconds(points, {}), milliseconds(points, paths)};
  std::ranges::sort(rounds, {}, [](Round round) { return round.with / round.without; });

  const auto [without, with] = rounds[rounds.size() / 2];
  const bool is_slow = with > 2 * without;
  std::printf("  %-16s %5.1f ms, and %5.1f with paths%s\n", order, without, with,
              is_slow ? ", which is too slow" : "");
  has_failed |= is_slow;
}

static long beam_of(const roadsplit_Point &point) {
  const double degrees = std::atan2(point.z, std::hypot(point.x, point.y)) * 180 / sim::pi;
  return std::lround((degrees + 25) * 127 / 40);
}

static void check(const char *name, Points points, const Waypoints &waypoints, double width = 2) {
  const Paths paths(20, {{waypoints.data(), waypoints.size()}, width, 5});
  std::printf("%s, with %zu points\n", name, points.size());
  compare("column by column", points, paths);
  std::ranges::stable_sort(points, {}, beam_of);
  compare("beam by beam", points, paths);
  std::ranges::shuffle(points, std::mt19937(1));
  compare("shuffled", points, paths);
}

static sim::Scene lane(double width) {
  return {.boxes = {{{-200, width / 2, 0}, {200, 9, 50}}, {{-200, -9, 0}, {200, -width / 2, 50}}}};
}

int main() {
  check("A narrow lane", scan(lane(2.1), 1600, 0.3), from_scanner(0.3, 0.1));

  std::mt19937 random(1);
  const auto between = [&](double least, double most) {
    return least + (most - least) * random() / random.max();
  };

  for (double spacing : {0.05, 0.3, 1.0}) {
    const double bearing = between(-sim::pi, sim::pi), width = between(2.045, 2.1);
    check("A drawn lane", scan(lane(width), 1600, bearing), from_scanner(bearing, spacing));
  }

  for (double grade : {0.0, 0.1, 0.14}) {
    const sim::Scene hill = {.road = {{-1000, -1000 * grade}, {1000, 1000 * grade}}, .boxes = {}};
    const double uphill = between(-sim::pi, sim::pi);
    const Points points = scan(hill, 2600, uphill);
    check("A wide path up open road", points, from_scanner(uphill, 1), 6);
    check("A path across it", points, from_scanner(uphill + sim::pi / 2, 1));
  }
  return has_failed;
}
