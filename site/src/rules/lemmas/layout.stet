part of layout

// A point that's placed `ahead` along (x, y), and rounded, measures about that far along it.
proof fn turning_back(x: Int, y: Int, ahead: Int, aside: Int, east: Int, south: Int) {
  require 9850 <= x * x + y * y <= 10_150
  require (x * ahead - y * aside - 100 * east).abs() < 100
  require (y * ahead + x * aside - 100 * south).abs() < 100
  claim (100 * (x * east + y * south) - 10_000 * ahead).abs() <= 150 * ahead.abs() + 20_000

  (lost_east, lost_south) =
    (x * ahead - y * aside - 100 * east, y * ahead + x * aside - 100 * south)
  prove (x * lost_east).abs() <= 10_000 and (y * lost_south).abs() <= 10_000
}
