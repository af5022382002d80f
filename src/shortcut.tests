import random
import system { FakeDisk }
import ./recovery

with Fs, Disk, FileInfo, FileControl = FakeDisk.new()

test "a busy movement's neighbors up to any goal are those in its whole list, in that order" (
  seed: u32,
) {
  set_time_limit(120s)
  var rng = random.new(seed), records = recovery.open_records("db", :create)
  (count, middle) = (241, 121)
  var ids = List.filled_by(count, index => records.add_movement("m{index}"))
  junction = ids.remove(middle - 1)
  rng.shuffle(edit ids)
  for id in ids {
    (first, second) = if Int(id) < Int(junction) { (id, junction) } else { (junction, id) }
    if rng.below(4) > 0 { records.add_link(first, second) }
    if rng.below(6) == 0 { _ = records.remove_link(first, second) }
    if rng.below(6) == 0 { records.remove_movement(Int(id) + 1) }
  }

  for direction in graph.Direction.all {
    whole = records.neighbors(middle, direction)
    for distance in 1..=6 {
      goal = if direction is :forward { middle + distance } else { middle - distance }
      near = whole.filter(position => (position - middle).abs() <= distance)
      found = neighbors_up_to(edit records, middle, direction, goal)
      expect found == near or (found == whole and distance > 1)
    }
  }
}
