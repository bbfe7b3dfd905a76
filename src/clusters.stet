// Sorts the queues that are on loops into clusters. Loops that share a queue are in one cluster,
// but loops that only meet at a stage needn't be. Each loop lies within a cluster, so the starting
// items of one cluster make no difference to whether another stalls.
//
// These are the biconnected components among the stages of each rank.
import graph
import ./forest { Forest }
import ./pipeline { Pipeline, Stage }

pub data Clusters {
  members: List<List<Size>>,  // the positions of each cluster's queues
  of_queue: List<Size?>,      // for each queue, its cluster, or none if it's on no loop
}

pub fn Clusters.of(pipeline: Pipeline) -> Clusters {
  ranks = pipeline.ranks()
  loops = pipeline.only_loops(ranks)
  forest = Forest.of(loops)

  // Each stage stands for the link above it in the forest.
  var links = graph.UnionFind()
  for queue in loops.queues {
    join_path(edit links, forest, queue.producer, queue.consumer)
  }

  var clusters = Clusters { members: List.filled(pipeline.names.size, []), of_queue: [] }
  for index, queue in pipeline.queues {
    var cluster: Size? = none
    if queue.producer == queue.consumer {
      cluster = clusters.members.size
      clusters.members.push([])
    } else if ranks[queue.producer] == ranks[queue.consumer] {
      cluster = links.find(deeper_first(forest, queue.producer, queue.consumer).0)
    }

    if cluster is some(at) { clusters.members[at].push(index) }
    clusters.of_queue.push(cluster)
  }

  clusters
}

// Joins the links between two stages. It stops climbing at two that were already joined, since all
// the links between those were too.
fn join_path(edit links: graph.UnionFind, forest: Forest, from: Stage, to: Stage) {
  var ends = deeper_first(forest, from, to), path = List<Stage>()
  while ends.0 != ends.1 {
    (deeper, other) = ends
    path.push(deeper)
    if links.find(deeper) == links.find(other) { break }

    link = forest.places[deeper].link else panic("a queue's two ends are in one tree")
    ends = deeper_first(forest, link.across_from(deeper), other)
  }

  for stage in path { _ = links.union(path[0], stage) }
}

fn deeper_first(forest: Forest, a: Stage, b: Stage) -> (Stage, Stage) {
  if forest.places[a].depth >= forest.places[b].depth { (a, b) } else { (b, a) }
}
