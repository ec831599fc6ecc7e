// The tree of logged paths. The identifiers at a node share one branch, so whatever follows them is
// judged together, as /users/1/posts/5 and /users/2/posts/6 should be.
import ./address { RequestPath, Segment }
import ./identifiers { Place, Requests }
import ./routes { Routes }
import ./static_files
import ./template { Identifier, Part, Template }
import ./traffic { Group }

// This many static files with one ending, in one folder, share a template.
const min_files = 3

type NodeId = index of PathTree.nodes

type Node { identifiers: Map<Segment, Identifier> = Map(), children: Map<Part, NodeId> = Map() }

// The first node is the root. Nothing here recurses, since a stranger chooses a path's depth.
pub type PathTree {
  nodes: List<Node> = [Node {}],

  // Such as {file}.js, with the node whose files it joins. A field in each Node would cost more.
  joined_files: Set<(NodeId, Identifier)> = Set(),
}
  claim not @nodes.is_empty()
  claim every node in @nodes {
    every _, child in node.children { 0 <= Int(child) < @nodes.size }
  }

fn Node.part_for(self, segment: Segment) -> Part {
  if @identifiers.get(segment) is some(identifier) {
    :identifier(identifier)
  } else {
    :word(segment)
  }
}

data Visit { path: read RequestPath, requests: Int, is_recognized: Bool }

fn visits_of(groups: [Group]) -> List<Visit> {
  var visits = List<Visit>()
  for group in groups {
    if group.path.is_empty() { continue }
    visits.push(Visit {
      path: group.path,
      requests: group.requests,
      is_recognized: group.kind.is_recognized(),
    })
  }

  visits
}

// A node that's yet to be judged, with the part that leads to it, unless it's the root. There can
// be one of these for each path, so they mustn't hold routes.
data Pending { node: NodeId, depth: Size, part: Part?, visits: List<Visit> }

// Takes a route that goes on past the node's parent, and says whether it goes on past the node too.
fn Pending.is_passed_through_by(self, route: Template) -> Bool {
  if route.parts.size <= @depth { return false }
  if @part is some(part) { route.parts[@depth - 1].covers(part) } else { true }
}

// The routes that go on past each node, from the root down to the node that's being judged.
data Trail { all: List<read Template>, by_depth: List<List<read Template>> = [] }

fn Trail.new(routes: Routes) -> Trail {
  var all = List<read Template>()
  for route in routes.paths { all.push(route) }
  Trail { all }
}

// Nodes are judged depth first, so the next one's parent is always on the trail.
fn Trail.move_to(edit self, node: Pending) {
  @by_depth.truncate(node.depth)
  parent_routes = if node.depth == 0 { @all } else { @by_depth[node.depth - 1] }
  @by_depth.push(parent_routes.filter(route => node.is_passed_through_by(route)))
}

// The paths and the documented routes that go on past the node that's being judged.
data Branch { depth: Size, visits: [Visit], routes: [read Template] }

fn Branch.find_identifiers(self) -> Map<Segment, Identifier> {
  var requests_by_value = Map<Segment, Requests>()
  for visit in @visits {
    edit requests = requests_by_value.get_or_insert(visit.path[@depth], Requests {})
    requests.add(visit.requests, visit.is_recognized)
  }

  // Documented words are no evidence of variety: one forgotten word among thirty isn't a name.
  for route in @routes {
    if route.parts[@depth] is :word(word) { _ = requests_by_value.swap_remove(word) }
  }

  parameter_endings = @routes.filter_map(route => {
    if route.parts[@depth] is :identifier(parameter) { copy parameter.ending } else { none }
  })

  identifiers.among(requests_by_value, Place { is_first_segment: @depth == 0, parameter_endings })
}

// Returns an identifier for each ending that enough of the files here have. A file is the last
// segment of its path, and neither one of the node's identifiers nor fixed by a route.
fn Branch.find_files(self, node: Node, routes: Routes) -> List<Identifier> {
  var names_by_file = Map<Identifier, List<Segment>>()
  for visit in @visits {
    segment = visit.path[@depth]
    if visit.path.size > @depth + 1 or node.identifiers.has(segment) { continue }
    file = static_files.identifier_for(segment) else continue
    edit names = names_by_file.get_or_insert(file, [])
    if names.size < min_files and routes.allow(file, visit.path, @depth) {
      names.push_unique(segment)
    }
  }

  names_by_file.filter((_, names) => names.size == min_files).keys()
}

fn PathTree.add_node(edit self) -> NodeId {
  @nodes.push(Node {})
  NodeId.at(@nodes, @nodes.size - 1)
}

// Decides which of the node's values are identifiers, and which of its files are joined.
fn PathTree.judge(edit self, node: NodeId, branch: Branch, routes: Routes) {
  @nodes[node].identifiers = branch.find_identifiers()
  for file in branch.find_files(@nodes[node], routes) { @joined_files.add((node, file)) }
}

// Gives a judged node a child for each part that some path goes on past.
fn PathTree.add_children(edit self, take parent: Pending, edit pending: List<Pending>) {
  (node, depth) = (parent.node, parent.depth)
  onward = parent.visits.filter(visit => visit.path.size > depth + 1)
  for part, visits in onward.group_by(visit => @nodes[node].part_for(visit.path[depth])) {
    child = @add_node()
    @nodes[node].children[part] = child
    pending.push(Pending { node: child, depth: depth + 1, part, visits })
  }
}

pub fn PathTree.new(groups: [Group], routes: Routes) -> PathTree {
  var tree = PathTree {}, trail = Trail(routes)
  root = Pending { node: NodeId.at(tree.nodes, 0), depth: 0, part: none, visits: visits_of(groups) }
  var pending: List<Pending> = [root]
  while pending.pop() is some(next) {
    trail.move_to(next)
    branch = Branch { depth: next.depth, visits: next.visits, routes: trail.by_depth[next.depth] }
    tree.judge(next.node, branch, routes)
    tree.add_children(next, edit pending)
  }

  tree
}

fn PathTree.propose(self, node: NodeId, segment: Segment, is_last: Bool) -> Identifier? {
  if @nodes[node].identifiers.get(segment) is some(identifier) { return identifier }
  if not is_last { return none }
  file = try static_files.identifier_for(segment)
  if @joined_files.has((node, file)) { file } else { none }
}

// The tree only proposes identifiers, and the routes have the last word. So the heuristics can
// change freely, and never absorb a fixed word. Where a path leaves the tree, the rest is words.
pub fn PathTree.template_of(self, path: RequestPath, routes: Routes) -> Template {
  claim routes.are_kept_by(result, path)

  // The lists' requirements call this, so otherwise nearly every proof would have to assume it.
  claim never panics

  var parts = List<Part>(), at: NodeId? = NodeId.at(@nodes, 0)
  for depth, segment in path {
    // Each segment so far has one part.
    invariant parts.size == depth

    // Each part so far fits its segment, and absorbs nothing that's fixed there.
    invariant every i in 0..depth {
      parts[i].matches(path[i]) and routes.are_kept_at(parts[i], path, i)
    }

    proposed = if at is some(node) {
      @propose(node, segment, is_last: depth + 1 == path.size)
    } else {
      none
    }

    part: Part = match proposed {
      some(identifier) if routes.allow(identifier, path, depth) => :identifier(identifier)
      else => :word(segment)
    }

    at = if at is some(node) { @nodes[node].children.get(part) } else { none }
    parts.push(part)
  }

  Template { parts }
}
