// The documented routes, and what they say about the paths that were logged.
import ./address { RequestPath, Segment }
import ./template { Template }

pub type Routes {
  pub readonly all: List<Template>,
  words: Set<Segment>,  // all that the routes have, so that most segments need no search
}

pub fn Routes.new(take all: List<Template>) -> Routes {
  var words = Set<Segment>()
  for route in all {
    for part in route.parts {
      if part is :word(word) { words.add(word) }
    }
  }

  Routes { all, words }
}

// Whether the path's segment at `depth` is a fixed word of some route.
pub fn Routes.fix(self, path: RequestPath, depth: Size) -> Bool {
  require depth < path.size

  @words.has(path[depth]) and @all.any(route => route.fixes(path, depth))
}

// Whether some route matches every path that the template does.
pub fn Routes.cover(self, template: Template) -> Bool { @all.any(route => route.covers(template)) }

// Whether each of the template's words is one that some route has at that place.
pub fn Routes.know_words_of(self, template: Template) -> Bool {
  every depth, part in template.parts {
    part is :identifier(_) or @all.any(route => {
      route.parts.get(depth) == part
        and every i in 0..depth { route.parts[i].covers(template.parts[i]) }
    })
  }
}

// A request for /users/me calls that route, and not /users/{id} too. But where neither of two
// routes is narrower, servers differ in which they choose, so a request that fits both calls both.
pub fn Routes.is_called(self, route: Template, requests_by_path: Map<RequestPath, Int>) -> Bool {
  narrower = @all.filter(other => route.covers(other) and not other.covers(route))
  requests_by_path.any(
    (path, _) => route.matches(path) and not narrower.any(other => other.matches(path))
  )
}
