// Skips steps that only repeat earlier ones, so that a small loop can go round a billion times for
// the price of a few.
//
// A lap is a stretch of steps that leaves every queue between its stages as it was. It only drains
// or fills the queues that join them to idle stages. The steps are chosen by what each stage lacks,
// so the same lap comes again until one of those queues starts or stops holding a stage up.
// Skipping to there gives just what playing would have: the same runs, peaks and number of steps.
//
// Laps are found by comparing each step with a mark, which is moved at doubling intervals. This is
// Brent's method. A lap may have skipped laps inside it, so the marks are in tiers, and each skip
// in one tier counts as a step in the next.
import ./pipeline { Stage }
import ./progress { Mark, Progress }
import ./room { Room, Wait }

pub type Laps {
  batched: Stage?,               // as the steps were chosen with
  pub readonly steps: i128 = 0,  // those that were skipped too
  tiers: List<Tier> = [],
  suspect: Size = 0,  // the queue that last ruled out a lap, and will likely do so again
}

data Tier {
  marked_at: i128? = none,  // the steps before this tier's mark, if it has one
  interval: Int,
  age: Int = 0,  // the steps in this tier since the interval began
}

pub fn Laps.new(batched: Stage?) -> Laps { Laps { batched } }

// Earlier steps say nothing of later ones once the room has changed.
pub fn Laps.forget(edit self) { @tiers.clear() }

// Counts a step that was just made, and skips any laps that follow, to at most `last_step`.
pub fn Laps.after_step(
  edit self,
  edit progress: Progress,
  room: Room,
  last_step: i128 = i128.max_value(),
) {
  claim progress.balanced == old progress.balanced

  @steps += 1
  var depth = 0
  while @skip(edit progress, room, depth, last_step) {
    @tiers[depth] = Tier.new(progress, depth)
    depth += 1
  }

  if depth == @tiers.size { @tiers.push(Tier.new(progress, depth)) }

  edit tier = @tiers[depth]
  tier.age += 1
  if tier.age == tier.interval {
    progress.set_mark(depth)
    tier = Tier { marked_at: @steps, interval: 2 * tier.interval }
  }
}

// A mark or a skip visits the whole pipeline, so it's put off until the steps have cost as much.
fn Tier.new(progress: Progress, depth: Size) -> Tier {
  Tier { interval: if depth == 0 { progress.balanced.pipeline.size() } else { 1 } }
}

// Returns whether the steps since this tier's mark were a lap that could be repeated.
fn Laps.skip(edit self, edit progress: Progress, room: Room, depth: Size, last_step: i128) -> Bool {
  claim progress.balanced == old progress.balanced

  marked_at = @tiers.get(depth)?.marked_at else return false
  ahead = @laps_ahead(progress, room, progress.marks[depth]) else return false
  length = @steps - marked_at
  times = Int(min(ahead, (last_step - @steps) / length))
  if times == 0 { return false }

  progress.repeat_lap(depth, times)
  @steps += length * times
  true
}

// Returns how many more times the steps since the mark would be chosen, or none if they wouldn't.
fn Laps.laps_ahead(edit self, progress: Progress, room: Room, mark: Mark) -> Int? {
  queues = progress.balanced.pipeline.queues
  var most = i128(Int.max_value())
  for _ in queues {
    queue = queues[@suspect]
    gain = progress.gain_since(mark, queue)
    if gain != 0 {
      if progress.runs_since(mark, queue.producer) > 0
          and progress.runs_since(mark, queue.consumer) > 0 {
        return none
      }

      for_items = room.shortage(progress, Wait { stage: queue.consumer, queue: @suspect }, @batched)
      for_room = room.shortage(progress, Wait { stage: queue.producer, queue: @suspect }, @batched)
      most = min(most, min(steady_laps(for_items, -gain), steady_laps(for_room, gain)))
      if most == 0 { return none }
    }

    @suspect = (@suspect + 1) % queues.size
  }

  // No stage may finish, since the steps would then go another way.
  for stage in 0..progress.done.size {
    runs = progress.runs_since(mark, stage)
    if runs > 0 { most = min(most, (progress.runs_left(stage) - 1) / runs) }
  }

  if most > 0 { Int(most) } else { none }
}

// A shortage changes by this much in a lap. Returns for how many more laps its stage stays held up,
// or stays free, as it was all through the last one.
fn steady_laps(shortage: i128, change: i128) -> i128 {
  is_short = shortage > 0
  if is_short != (shortage - change > 0) { return 0 }
  if is_short == (change > 0) { return i128.max_value() }
  if is_short { (shortage - 1) / -change } else { -shortage / change }
}
