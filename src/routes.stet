// The documented routes, and what they say about the paths that were logged.
import ./address { RequestPath }
import ./template { Template }

pub type Routes { pub readonly all: List<Template> }

pub fn Routes.new(take all: List<Template>) -> Routes { Routes { all } }

// Whether some route matches every path that the template does.
pub fn Routes.cover(self, template: Template) -> Bool { @all.any(route => route.covers(template)) }

// A request for /users/me calls that route, and not /users/{id} too. But where neither of two
// routes is narrower, servers differ in which they choose, so a request that fits both calls both.
pub fn Routes.is_called(self, route: Template, requests_by_path: Map<RequestPath, Int>) -> Bool {
  narrower = @all.filter(other => route.covers(other) and not other.covers(route))
  requests_by_path.any(
    (path, _) => route.matches(path) and not narrower.any(other => other.matches(path))
  )
}
