part of forest

// Each stage so far hangs from its root, by way of stages that are placed and so won't move.
spec fn is_partial_forest(
  pipeline: Pipeline,
  places: [Place],
  order: [Stage],
  is_placed: [Bool],
) -> Bool {
  places.size == pipeline.names.size
    and is_placed.size == places.size
    and (every stage in order { stage < places.size and is_placed[stage] })
    and (every stage in 0..places.size {
      if is_placed[stage] { order.has(stage) }
    })
    and every stage, place in places {
      hangs_from_root(pipeline.queues, places, stage)
        and if place.link is some(link) { is_placed[stage] and is_placed[link.across_from(stage)] }
    }
}

// Both ends of each of the stage's queues are placed, in the same tree.
spec fn is_closed(pipeline: Pipeline, places: [Place], is_placed: [Bool], stage: Stage) -> Bool {
  places.size == pipeline.names.size
    and is_placed.size == places.size
    and every queue in pipeline.queues {
      if queue.touches(stage) {
        is_placed[queue.producer]
          and is_placed[queue.consumer]
          and places[queue.producer].root == places[queue.consumer].root
      }
    }
}

pub proof fn root_is_its_own(pipeline: Pipeline, forest: Forest, stage: Stage) {
  require forest.spans(pipeline), stage < forest.places.size
  claim forest.places[forest.places[stage].root].root == forest.places[stage].root
  decreases forest.places[stage].depth

  if forest.places[stage].link is some(link) {
    root_is_its_own(pipeline, forest, link.across_from(stage))
  }
}
