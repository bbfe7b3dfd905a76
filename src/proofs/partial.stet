// A schedule that a proof builds a run at a time, as loops.stet and jams.stet both do.
import ../balance { Balanced }
import ../meaning { level, never_starves }
import ../pipeline { Stage }

// The start of a schedule, and how many runs each stage has left.
pub spec data Partial { balanced: Balanced, order: List<Stage>, left: List<Int> }

pub spec fn Partial.is_sound(self) -> Bool {
  @left.size == @balanced.runs.size
    and (every stage, left in @left {
      left >= 0 and @order.count_of(stage) + left == @balanced.runs[stage]
    })
    and every queue in @balanced.pipeline.queues { never_starves(queue, @order) }
}

pub spec fn Partial.can_run(self, stage: Int) -> Bool {
  0 <= stage < @left.size and @left[stage] > 0 and every queue in @balanced.pipeline.queues {
    if queue.consumer == stage { level(queue, @order) >= queue.consumes }
  }
}

pub spec fn Partial.after(self, stage: Stage) -> Partial {
  if stage >= @left.size { return self }
  Partial { ..self, order: @order + [stage], left: @left.with_item_at(stage, @left[stage] - 1) }
}

pub proof fn run_is_sound(partial: Partial, stage: Stage) {
  require partial.is_sound(), partial.can_run(stage)
  claim partial.after(stage).is_sound()
}
