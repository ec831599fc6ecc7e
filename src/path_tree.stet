// The tree of logged paths. The identifiers at a node share one branch, so whatever follows them is
// judged together, as /users/1/posts/5 and /users/2/posts/6 should be.
import ./address { RequestPath, Segment }
import ./identifiers { Place }
import ./routes { Routes }
import ./template { Identifier, Part, Template }
import ./traffic { Group }

type NodeId = index of PathTree.nodes

type Node { identifiers: Map<Segment, Identifier> = Map(), children: Map<Part, NodeId> = Map() }

// The first node is the root. Nothing here recurses, since a stranger chooses a path's depth.
pub type PathTree { nodes: List<Node> }

fn Node.part_for(self, segment: Segment) -> Part {
  if @identifiers.get(segment) is some(identifier) {
    :identifier(identifier)
  } else {
    :word(segment)
  }
}

data Visit { path: read RequestPath, requests: Int }

// A node that's yet to be judged, with the paths and the documented routes that go on past it.
data Branch { node: NodeId, depth: Size, visits: List<Visit>, routes: List<Template> }

fn Branch.find_identifiers(self) -> Map<Segment, Identifier> {
  var requests_by_value = Map<Segment, Int>()
  for visit in @visits {
    requests_by_value.get_or_insert(visit.path[@depth], 0) += visit.requests
  }

  // Documented words are no evidence of variety: one forgotten word among thirty isn't a name.
  for route in @routes {
    if route.parts[@depth] is :word(word) { _ = requests_by_value.swap_remove(word) }
  }

  parameter_endings = @routes.filter_map(route => {
    if route.parts[@depth] is :identifier(parameter) { copy parameter.ending } else { none }
  })

  identifiers.among(requests_by_value, Place { is_first_segment: @depth == 0, parameter_endings })
}

fn Branch.routes_past(self, part: Part) -> List<Template> {
  @routes.filter(route => route.parts.size > @depth + 1 and route.parts[@depth].covers(part))
}

fn PathTree.add_node(edit self) -> NodeId {
  @nodes.push(Node {})
  NodeId.at(@nodes, @nodes.size - 1)
}

pub fn PathTree.new(groups: [Group], routes: Routes) -> PathTree {
  var tree = PathTree { nodes: [] }, visits = List<Visit>()
  for group in groups {
    if not group.path.is_empty() {
      visits.push(Visit { path: group.path, requests: group.requests })
    }
  }

  all_routes = routes.paths.filter(route => not route.parts.is_empty())
  var pending: List<Branch> = [
    Branch { node: tree.add_node(), depth: 0, visits, routes: all_routes },
  ]
  while pending.pop() is some(branch) {
    var node = Node { identifiers: branch.find_identifiers() }
    onward = branch.visits.filter(visit => visit.path.size > branch.depth + 1)
    for part, group in onward.group_by(visit => node.part_for(visit.path[branch.depth])) {
      child = tree.add_node()
      node.children[part] = child
      pending.push(Branch {
        node: child,
        depth: branch.depth + 1,
        visits: group,
        routes: branch.routes_past(part),
      })
    }

    tree.nodes[branch.node] = node
  }

  tree
}

// The tree only proposes identifiers, and the routes have the last word. So the heuristics can
// change freely, and never absorb a fixed word. Where a path leaves the tree, the rest is words.
pub fn PathTree.template_of(self, path: RequestPath, routes: Routes) -> Template {
  claim routes.are_kept_by(result, path)

  var parts = List<Part>(), at: read Node? = @nodes.first()
  for depth, segment in path {
    // Each segment so far has one part.
    invariant parts.size == depth

    // Each part so far fits its segment, and absorbs nothing that's fixed there.
    invariant every i in 0..depth {
      parts[i].matches(path[i]) and routes.are_kept_at(parts[i], path, i)
    }

    part: Part = match at?.identifiers.get(segment) {
      some(identifier) if routes.allow(identifier, path, depth) => :identifier(identifier)
      else => :word(segment)
    }

    at = if at?.children.get(part) is some(child) { @nodes[child] } else { none }
    parts.push(part)
  }

  Template { parts }
}
