test "a direction is the nearest of eight" {
  ways = [(0.0, 1.0), (1.0, 1.0), (3.0, 1.0), (0.0, -1.0), (-1.0, -1.0), (-1.0, 2.0), (-1.0, 3.0)]
  expect ways.map(((x, y)) => "{direction(Vector { x, y })}")
    == ["north", "northeast", "east", "south", "southwest", "northwest", "north"]
}

expect speed(Vector { x: 3.0, y: 4.0 }) == "18 km/h"

expect [distance(4.0), distance(994.0), distance(996.0), distance(2460.0)]
  == ["0 m", "990 m", "1.0 km", "2.5 km"]

expect [clock(0), clock(3659), clock(10799), clock(11100)] == ["21:00", "22:00", "23:59", "00:05"]
expect [duration(59), duration(3599), duration(4000)] == ["under a minute", "59 min", "1 h 6 min"]
expect [0, 59, 60, 690, 7200].map(age) == ["now", "now", "1 min ago", "11 min ago", "120 min ago"]
