// The tree of logged paths. The identifiers at a node share one branch, so whatever follows them is
// judged together, as /users/1/posts/5 and /users/2/posts/6 should be.
import ./address { RequestPath, Segment }
import ./identifiers { Place, Requests }
import ./routes { Routes }
import ./static_files
import ./template { Identifier, Part, Template }
import ./traffic { Group }

// This many static files with one ending, in one folder, share a template.
const min_files = 3

type NodeId = index of PathTree.nodes

type Node { identifiers: Map<Segment, Identifier> = Map(), children: Map<Part, NodeId> = Map() }

// The first node is the root. Nothing here recurses, since a stranger chooses a path's depth.
pub type PathTree {
  nodes: List<Node> = [],

  // Such as {file}.js, with the node whose files it joins. A field in each Node would cost more.
  joined_files: Set<(NodeId, Identifier)> = Set(),
}

fn Node.part_for(self, segment: Segment) -> Part {
  if @identifiers.get(segment) is some(identifier) {
    :identifier(identifier)
  } else {
    :word(segment)
  }
}

data Visit { path: read RequestPath, requests: Int, is_found: Bool }

// A node that's yet to be judged, with the part that leads to it, unless it's the root. There can
// be one of these for each path, so they mustn't hold routes.
data Pending { node: NodeId, depth: Size, part: Part?, visits: List<Visit> }

// Whether a route that led to the node's parent leads to the node too, and goes on past it.
fn Pending.is_on(self, route: Template) -> Bool {
  if route.parts.size <= @depth { return false }
  if @part is some(part) { route.parts[@depth - 1].covers(part) } else { true }
}

// The paths and the documented routes that go on past the node that's being judged.
data Branch { depth: Size, visits: [Visit], routes: [read Template] }

fn Branch.find_identifiers(self) -> Map<Segment, Identifier> {
  var requests_by_value = Map<Segment, Requests>()
  for visit in @visits {
    edit requests = requests_by_value.get_or_insert(visit.path[@depth], Requests {})
    requests.add(visit.requests, visit.is_found)
  }

  // Documented words are no evidence of variety: one forgotten word among thirty isn't a name.
  for route in @routes {
    if route.parts[@depth] is :word(word) { _ = requests_by_value.swap_remove(word) }
  }

  parameter_endings = @routes.filter_map(route => {
    if route.parts[@depth] is :identifier(parameter) { copy parameter.ending } else { none }
  })

  identifiers.among(requests_by_value, Place { is_first_segment: @depth == 0, parameter_endings })
}

// Returns an identifier for each ending that enough of the files here have. A file is the last
// segment of its path, and neither one of the node's identifiers nor fixed by a route.
fn Branch.find_files(self, node: Node, routes: Routes) -> List<Identifier> {
  var names_by_file = Map<Identifier, List<Segment>>()
  for visit in @visits {
    segment = visit.path[@depth]
    if visit.path.size > @depth + 1 or node.identifiers.has(segment) { continue }
    file = static_files.identifier_for(segment) else continue
    edit names = names_by_file.get_or_insert(file, [])
    if names.size < min_files and routes.allow(file, visit.path, @depth) {
      names.push_unique(segment)
    }
  }

  names_by_file.filter((_, names) => names.size == min_files).keys()
}

fn PathTree.add_node(edit self) -> NodeId {
  @nodes.push(Node {})
  NodeId.at(@nodes, @nodes.size - 1)
}

pub fn PathTree.new(groups: [Group], routes: Routes) -> PathTree {
  var tree = PathTree {}, visits = List<Visit>()
  for group in groups {
    if not group.path.is_empty() {
      is_found = group.kind.is_found()
      visits.push(Visit { path: group.path, requests: group.requests, is_found })
    }
  }

  // All the routes, and then those of each node on the way to the one that's being judged. Nodes
  // are judged depth first, so a pending node's parent is always among them.
  var all_routes = List<read Template>()
  for route in routes.paths { all_routes.push(route) }
  var trail: List<List<read Template>> = [all_routes]

  var pending: List<Pending> = [Pending { node: tree.add_node(), depth: 0, part: none, visits }]
  while pending.pop() is some(next) {
    trail.truncate(next.depth + 1)
    trail.push(trail[next.depth].filter(route => next.is_on(route)))
    branch = Branch { depth: next.depth, visits: next.visits, routes: trail[next.depth + 1] }

    var node = Node { identifiers: branch.find_identifiers() }
    for file in branch.find_files(node, routes) { tree.joined_files.add((next.node, file)) }

    onward = branch.visits.filter(visit => visit.path.size > branch.depth + 1)
    for part, group in onward.group_by(visit => node.part_for(visit.path[branch.depth])) {
      child = tree.add_node()
      node.children[part] = child
      pending.push(Pending { node: child, depth: branch.depth + 1, part, visits: group })
    }

    tree.nodes[next.node] = node
  }

  tree
}

fn PathTree.propose(self, node: NodeId, segment: Segment, is_last: Bool) -> Identifier? {
  if @nodes[node].identifiers.get(segment) is some(identifier) { return identifier }
  if not is_last { return none }
  file = try static_files.identifier_for(segment)
  if @joined_files.has((node, file)) { file } else { none }
}

// The tree only proposes identifiers, and the routes have the last word. So the heuristics can
// change freely, and never absorb a fixed word. Where a path leaves the tree, the rest is words.
pub fn PathTree.template_of(self, path: RequestPath, routes: Routes) -> Template {
  claim routes.are_kept_by(result, path)

  var parts = List<Part>(), at: NodeId? = NodeId.at(@nodes, 0)
  for depth, segment in path {
    // Each segment so far has one part.
    invariant parts.size == depth

    // Each part so far fits its segment, and absorbs nothing that's fixed there.
    invariant every i in 0..depth {
      parts[i].matches(path[i]) and routes.are_kept_at(parts[i], path, i)
    }

    proposed = if at is some(node) {
      @propose(node, segment, is_last: depth + 1 == path.size)
    } else {
      none
    }

    part: Part = match proposed {
      some(identifier) if routes.allow(identifier, path, depth) => :identifier(identifier)
      else => :word(segment)
    }

    at = if at is some(node) { @nodes[node].children.get(part) } else { none }
    parts.push(part)
  }

  Template { parts }
}
