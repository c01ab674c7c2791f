// A small ray-casting scanner, which stands in for a carmaker's simulated drives.
#pragma once

#include <algorithm>
#include <array>
#include <cmath>
#include <random>
#include <vector>

#include "roadsplit.h"

namespace sim {

constexpr double pi = 3.14159265358979323846;
constexpr double sweep_seconds = 0.1;
constexpr double max_range = 120;

using Vec = std::array<double, 3>;

struct Box { Vec low, high; };

// The road's height at one x. It's straight between knots, and the same at every y.
struct Knot { double x, z; };

struct Scene {
  std::vector<Knot> road = {{-1000, 0}, {1000, 0}};
  std::vector<Box> boxes;
};

// When the sweep ends, the car's origin is at (x, 0, 0), and it faces along the x axis.
struct Car {
  double x = 0, speed = 0, yaw_rate = 0;
  int beams = 64, columns = 1800;
  double noise = 0.02;  // The most that a measured distance is off by.
  std::vector<Box> panels = {};  // The parts of it that beams can hit, from its origin.
  roadsplit_Settings settings = {
      .scanner = {.x = 1.2, .y = 0, .z = 1.8},
      .slope_limit = 0.15,
      .step_allowance = 0.15,
      .headroom = 2.5,
      .body = {},
  };

  roadsplit_Motion motion() const {
    return {.velocity = {speed, 0, 0}, .turn_rate = {0, 0, yaw_rate}};
  }

  Vec scanner_at(double time) const {
    const double yaw = yaw_rate * time;
    const double ahead = yaw_rate == 0 ? speed * time : speed / yaw_rate * std::sin(yaw);
    const double left = yaw_rate == 0 ? 0 : speed / yaw_rate * (1 - std::cos(yaw));
    const roadsplit_Vector &mount = settings.scanner;
    return {x + ahead + mount.x * std::cos(yaw) - mount.y * std::sin(yaw),
            left + mount.x * std::sin(yaw) + mount.y * std::cos(yaw), mount.z};
  }
};

// Gives a car a hood and a trunk that the scanner sees, and a body with room for the noise.
inline Car with_body(Car car) {
  car.panels = {{{-0.97, -0.87, 0.3}, {3.67, 0.87, 1}}};
  car.settings.body = {.is_some = true,
                       .value = {.lowest = {-1, -0.9, 0.2}, .highest = {3.7, 0.9, 1.5}}};
  return car;
}

// What a beam really hit, and where that is in the scene.
struct Hit { Vec position; bool is_road, is_own; };

struct Sweep {
  std::vector<roadsplit_Point> points;
  std::vector<Hit> hits;  // Indexed by a point's id.
};

inline double distance_to(const Box &box, const Vec &from, const Vec &ray) {
  double enter = 0, leave = INFINITY;
  for (int axis = 0; axis < 3; ++axis) {
    const double a = (box.low[axis] - from[axis]) / ray[axis];
    const double b = (box.high[axis] - from[axis]) / ray[axis];
    enter = std::max(enter, std::min(a, b));
    leave = std::min(leave, std::max(a, b));
  }
  return enter <= leave ? enter : INFINITY;
}

inline double distance_to(const std::vector<Knot> &road, const Vec &from, const Vec &ray) {
  double nearest = INFINITY;
  for (size_t i = 1; i < road.size(); ++i) {
    const Knot a = road[i - 1], b = road[i];
    const double grade = (b.z - a.z) / (b.x - a.x);
    const double distance = (a.z + grade * (from[0] - a.x) - from[2]) / (ray[2] - grade * ray[0]);
    const double x = from[0] + distance * ray[0];
    if (distance > 0 && a.x <= x && x <= b.x) nearest = std::min(nearest, distance);
  }
  return nearest;
}

// Makes one turn, from behind the car, with beams from 25 degrees down to 15 up. Time 0 is its end.
inline Sweep scan(const Scene &scene, const Car &car) {
  Sweep sweep;
  std::mt19937 random(1);
  for (int column = 0; column < car.columns; ++column) {
    const double progress = (column + 0.25) / car.columns;
    const double time = (progress - 1) * sweep_seconds;
    const double azimuth = pi + 2 * pi * progress;
    const double bearing = azimuth + car.yaw_rate * time;
    const Vec from = car.scanner_at(time);

    for (int beam = 0; beam < car.beams; ++beam) {
      const double elevation = (-25 + 40.0 * beam / (car.beams - 1)) * pi / 180;
      const double out = std::cos(elevation), up = std::sin(elevation);
      const Vec ray = {out * std::cos(bearing), out * std::sin(bearing), up};

      const double to_road = distance_to(scene.road, from, ray);
      double distance = to_road;
      for (const Box &box : scene.boxes) distance = std::min(distance, distance_to(box, from, ray));

      // The panels move with the scanner, so they're hit along the car's own axes.
      const roadsplit_Vector &mount = car.settings.scanner;
      const Vec aim = {out * std::cos(azimuth), out * std::sin(azimuth), up};
      const double to_scene = distance;
      for (const Box &panel : car.panels) {
        distance = std::min(distance, distance_to(panel, {mount.x, mount.y, mount.z}, aim));
      }
      if (distance > max_range) continue;

      const double measured = distance + car.noise * (2.0 * random() / random.max() - 1);
      sweep.points.push_back({.x = float(measured * out * std::cos(azimuth)),
                              .y = float(measured * out * std::sin(azimuth)),
                              .z = float(measured * up),
                              .time = float(time),
                              .id = uint32_t(sweep.hits.size())});

      Vec position = from;
      for (int axis = 0; axis < 3; ++axis) position[axis] += distance * ray[axis];
      sweep.hits.push_back({position, distance == to_road, distance < to_scene});
    }
  }
  return sweep;
}

}  // namespace sim
