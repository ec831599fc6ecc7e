// The documented routes, and what they say about the paths that were logged.
import ./address { RequestPath, Segment }
import ./template { Identifier, Part, Template, has_ending }

pub type Routes {
  pub readonly all: List<Template>,

  // All that the routes have, so that most segments need no search of them.
  words: Set<Segment>,
  endings: Set<List<u8>>,
}

pub fn Routes.new(take all: List<Template>) -> Routes {
  var words = Set<Segment>(), endings = Set<List<u8>>()
  for route in all {
    for part in route.parts {
      match part {
        :word(word) => words.add(word)
        :identifier(parameter) => endings.add(parameter.ending)
      }
    }
  }

  Routes { all, words, endings }
}

// Whether the identifier can replace the path's segment at `depth` without absorbing a word or an
// ending that's fixed there, in a route that the path has followed so far.
pub fn Routes.allow(self, identifier: Identifier, path: RequestPath, depth: Size) -> Bool {
  require depth < path.size

  segment = path[depth]
  absorbs_ending =
    @endings.any(ending => has_ending(segment, ending) and not identifier.ending.ends_with(ending))
  if not @words.has(segment) and not absorbs_ending { return true }

  part = Part.identifier(identifier)
  @all.all(route => not route.matches_through(path, depth) or route.parts[depth].covers(part))
}

// Whether some route matches every path that the template does.
pub fn Routes.cover(self, template: Template) -> Bool { @all.any(route => route.covers(template)) }

// Whether each of the template's words is one that some route has at that place.
pub fn Routes.know_words_of(self, template: Template) -> Bool {
  every depth, part in template.parts {
    part is :identifier(_) or @all.any(route => {
      route.parts.get(depth) == part
        and every i in 0..depth { route.parts[i].covers(template.parts[i]) }
    })
  }
}

// A request for /users/me calls that route, and not /users/{id} too. But where neither of two
// routes is narrower, servers differ in which they choose, so a request that fits both calls both.
pub fn Routes.is_called(self, route: Template, called: [Template]) -> Bool {
  narrower = @all.filter(other => route.covers(other) and not other.covers(route))
  called.any(
    template => route.covers(template) and not narrower.any(other => other.covers(template))
  )
}
