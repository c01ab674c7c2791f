// Replays a short drive toward a gantry, a hill and a van that has stopped on it.
// Usage: replay [BEAMS COLUMNS]
#include <chrono>
#include <cinttypes>
#include <cstdio>
#include <cstdlib>

#include "roadsplit.h"
#include "simulator.hpp"

// Prints what's said of a direction or of a path.
static void print_answer(const char *name, const auto &answer) {
  std::printf("      %-15s ", name);
  switch (answer.verdict) {
    case roadsplit_Verdict_unknown:
      std::printf("unknown after %.1f m\n", answer.clear_distance);
      break;
    case roadsplit_Verdict_clear:
      std::printf("clear for %.1f m\n", answer.clear_distance);
      break;
    case roadsplit_Verdict_blocked:
      std::printf("clear for %.1f m, obstacle at %.1f m\n", answer.clear_distance,
                  answer.obstacle_distance.value);
      break;
  }
}

int main(int argc, char **argv) {
  sim::Car car = sim::with_body({.speed = 20});
  if (argc == 3) {
    car.beams = std::atoi(argv[1]);
    car.columns = std::atoi(argv[2]);
  }
  if ((argc != 1 && argc != 3) || car.beams < 2 || car.columns < 1) {
    std::fputs("usage: replay [BEAMS COLUMNS]\n", stderr);
    return 2;
  }

  const sim::Box wall = {{-100, 8, 0}, {100, 9, 6}};
  const sim::Box gantry = {{25, -8, 4.5}, {26, 8, 5.5}};
  const sim::Box van = {{40, -1, 1.1}, {45, 1, 2.9}};
  const sim::Scene scene = {.road = {{-1000, 0}, {30, 0}, {230, 16}}, .boxes = {wall, gantry, van}};

  // Both paths start at the bumper, which is 2.5 m ahead of the scanner.
  const roadsplit_Waypoint in_lane[] = {{2.5, 0}, {27.5, 0}};
  const roadsplit_Waypoint passing[] = {{2.5, 0}, {5, 0}, {15, 3.5}, {27.5, 3.5}};
  const roadsplit_Path paths[] = {
      {.waypoints = {in_lane, std::size(in_lane)}, .width = 2, .longest_gap = 8},
      {.waypoints = {passing, std::size(passing)}, .width = 2, .longest_gap = 8},
  };

  std::vector<roadsplit_PathAnswer> answers(std::size(paths));
  std::vector<roadsplit_Direction> directions(360);
  std::puts("sweep   ground obstacle overhead      own      ms");
  for (int number = 0; number < 10; ++number, car.x += car.speed * sim::sweep_seconds) {
    std::vector<roadsplit_Point> points = sim::scan(scene, car).points;
    const roadsplit_Motion motion = car.motion();

    const auto start = std::chrono::steady_clock::now();
    const auto result = roadsplit_split_with_paths(
        &car.settings, &motion, {points.data(), points.size()},
        {directions.data(), directions.size()}, {paths, std::size(paths)},
        {answers.data(), answers.size()});
    const std::chrono::duration<double, std::milli> took = std::chrono::steady_clock::now() - start;

    if (result.kind != roadsplit_CountsOrProblem_ok) {
      std::fprintf(stderr, "sweep %d was refused with problem %d\n", number, result.failed.kind);
      return 1;
    }

    std::printf("%5d %8" PRId64 " %8" PRId64 " %8" PRId64 " %8" PRId64 " %7.1f\n", number,
                result.ok.ground, result.ok.obstacle, result.ok.overhead, result.ok.own,
                took.count());
    print_answer("straight ahead", directions[0]);
    print_answer("path in lane", answers[0]);
    print_answer("passing path", answers[1]);
  }
}
