// A spanning tree for each connected part of a pipeline, whichever way its queues point. The rates
// along a tree fix how often each of its stages runs, compared with its root.
import ./pipeline { Pipeline, Queue, Stage }

pub data Place {
  root: Stage,
  depth: Size,
  link: Queue?,  // the queue that leads toward the root, which the root itself lacks
}

pub data Forest {
  places: List<Place>,  // for each stage
  order: List<Stage>,   // every stage, after the one that it's linked to
}

pub spec fn Forest.links_within(self, queues: [Queue]) -> Bool {
  every place in @places {
    if place.link is some(link) { queues.has(link) }
  }
}

// The search is breadth-first, which keeps the paths in a report short.
pub fn Forest.of(pipeline: Pipeline) -> Forest {
  claim result.links_within(pipeline.queues)

  count = pipeline.names.size
  var places = List.filled_by(count, stage => Place { root: stage, depth: 0, link: none })
  var order = List<Stage>(), is_placed = List.filled(count, false), visited = 0
  for root in 0..count {
    if is_placed[root] { continue }
    is_placed[root] = true
    order.push(root)

    while visited < order.size {
      stage = order[visited]
      visited += 1
      for index in pipeline.queues_at[stage] {
        queue = pipeline.queues[index]
        next = queue.across_from(stage)
        if is_placed[next] { continue }
        is_placed[next] = true
        order.push(next)
        places[next] = Place {
          root: places[stage].root,
          depth: places[stage].depth + 1,
          link: queue,
        }
      }
    }
  }

  Forest { places, order }
}

// Returns the tree's queues that lead from one stage to another in the same part.
pub fn Forest.path(self, from: Stage, to: Stage) -> List<Queue> {
  claim every queue in result {
    any place in @places { place.link == queue }
  }

  var near = from, far = to, outward = List<Queue>(), inward = List<Queue>()
  while near != far {
    if @places[near].depth >= @places[far].depth {
      near = @climb(near, edit outward)
    } else {
      far = @climb(far, edit inward)
    }
  }

  outward + inward.reversed()
}

// Checks that the stage is a root, or is linked to a stage that's nearer to the same root.
pub fn Forest.leads_to_root(self, stage: Stage) -> Bool {
  place = @places[stage]
  link = place.link else return place.root == stage
  parent = @places[link.across_from(stage)]
  (stage == link.producer or stage == link.consumer)
    and parent.depth < place.depth
    and parent.root == place.root
}

fn Forest.climb(self, stage: Stage, edit trail: List<Queue>) -> Stage {
  link = @places[stage].link else panic("a path was asked for between separate parts")
  trail.push(link)
  link.across_from(stage)
}
