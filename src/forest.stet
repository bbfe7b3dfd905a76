// A spanning tree for each connected part of a pipeline, whichever way its queues point. The rates
// along a tree fix how often each of its stages runs, compared with its root.
part proofs/forest

import ./pipeline { Pipeline, Queue, Stage }

pub data Place {
  root: Stage,
  depth: Size,
  link: Queue?,  // the queue that leads toward the root, which the root itself lacks
}

pub data Forest {
  places: List<Place>,  // for each stage
  order: List<Stage>,   // every stage, after the one that it's linked to
}

// The pipeline's own queues lead from each of its stages to that stage's root, and no queue leads
// out of a tree.
pub spec fn Forest.spans(self, pipeline: Pipeline) -> Bool {
  @places.size == pipeline.names.size
    and (every stage in 0..@places.size { hangs_from_root(pipeline.queues, @places, stage) })
    and every queue in pipeline.queues {
      @places[queue.producer].root == @places[queue.consumer].root
    }
}

// The stage is a root, or one of the queues joins it to a stage that's nearer to the same root.
spec fn hangs_from_root(queues: [Queue], places: [Place], stage: Stage) -> Bool {
  if stage >= places.size or places[stage].root >= places.size { return false }
  place = places[stage]
  link = place.link else return place.root == stage
  parent = link.across_from(stage)
  queues.has(link)
    and link.touches(stage)
    and parent < places.size
    and places[parent].depth < place.depth
    and places[parent].root == place.root
}

// The search is breadth-first, which keeps the paths in a report short.
pub fn Forest.of(pipeline: Pipeline) -> Forest {
  claim result.spans(pipeline)

  count = pipeline.names.size
  var places = List.filled_by(count, stage => Place { root: stage, depth: 0, link: none })
  var order = List<Stage>(), is_placed = List.filled(count, false), visited = 0
  for root in 0..count {
    invariant is_partial_forest(pipeline, places, order, is_placed)
    invariant visited == order.size
    invariant every stage in order { is_closed(pipeline, places, is_placed, stage) }

    if is_placed[root] { continue }
    is_placed[root] = true
    order.push(root)

    while visited < order.size {
      invariant is_partial_forest(pipeline, places, order, is_placed)
      invariant every stage in 0..=root { is_placed[stage] }
      invariant every at in 0..visited { is_closed(pipeline, places, is_placed, order[at]) }

      stage = order[visited]
      for done, index in pipeline.queues_at[stage] {
        invariant is_partial_forest(pipeline, places, order, is_placed)
        invariant 0 <= visited < order.size and order[visited] == stage
        invariant every at in 0..visited { is_closed(pipeline, places, is_placed, order[at]) }
        invariant every at in visited..order.size { places[order[at]].root == root }
        invariant every earlier in pipeline.queues_at[stage][..done] {
          is_placed[pipeline.queues[earlier].across_from(stage)]
        }

        queue = pipeline.queues[index]
        next = queue.across_from(stage)
        if is_placed[next] { continue }
        is_placed[next] = true
        order.push(next)
        places[next] = Place {
          root: places[stage].root,
          depth: places[stage].depth + 1,
          link: queue,
        }
      }

      visited += 1
    }
  }

  Forest { places, order }
}

// Returns the tree's queues that lead from one stage to another in the same part.
pub fn Forest.path(self, from: Stage, to: Stage) -> List<Queue> {
  claim every queue in result {
    any place in @places { place.link == queue }
  }

  var near = from, far = to, outward = List<Queue>(), inward = List<Queue>()
  while near != far {
    if @places[near].depth >= @places[far].depth {
      near = @climb(near, edit outward)
    } else {
      far = @climb(far, edit inward)
    }
  }

  outward + inward.reversed()
}

fn Forest.climb(self, stage: Stage, edit trail: List<Queue>) -> Stage {
  link = @places[stage].link else panic("a path was asked for between separate parts")
  trail.push(link)
  link.across_from(stage)
}
