// The documented routes, and what they say about the paths that were logged.
import ./address { RequestPath, Segment }
import ./template { Identifier, Part, Template, has_ending }

pub type Routes {
  pub readonly all: List<Template>,

  // All that the routes have, so that most segments need no search of them.
  words: Set<Segment>,
  endings: Set<List<u8>>,
}
  claim every route in @all {
    every part in route.parts { is_listed(part, @words, @endings) }
  }

spec fn is_listed(part: Part, words: Set<Segment>, endings: Set<List<u8>>) -> Bool {
  match part {
    :word(word) => words.has(word)
    :identifier(parameter) => endings.has(parameter.ending)
  }
}

// The template matches the path, and has every word and ending that a route fixes along that path.
pub spec fn Routes.are_kept_by(self, template: Template, path: RequestPath) -> Bool {
  template.matches(path)
    and every depth in 0..path.size { @are_kept_at(template.parts[depth], path, depth) }
}

pub spec fn Routes.are_kept_at(self, part: Part, path: RequestPath, depth: Size) -> Bool {
  every route in @all {
    if route.matches_through(path, depth) { route.parts[depth].covers(part) }
  }
}

pub fn Routes.new(take all: List<Template>) -> Routes {
  // The report's claims are about `all`, so they'd say nothing of a route that was dropped here.
  claim result.all == old all

  var words = Set<Segment>(), endings = Set<List<u8>>()
  for route in all {
    for part in route.parts {
      match part {
        :word(word) => words.add(word)
        :identifier(parameter) => endings.add(parameter.ending)
      }
    }
  }

  Routes { all, words, endings }
}

// Whether the identifier matches the path's segment at `depth`, and absorbs no word or ending
// that's fixed there, in a route that the path has followed so far.
pub fn Routes.allow(self, identifier: Identifier, path: RequestPath, depth: Size) -> Bool {
  require depth < path.size
  claim result
    == (has_ending(path[depth], identifier.ending)
      and @are_kept_at(:identifier(identifier), path, depth))

  segment = path[depth]
  if not has_ending(segment, identifier.ending) { return false }

  absorbs_ending =
    @endings.any(ending => has_ending(segment, ending) and not identifier.ending.ends_with(ending))
  if not @words.has(segment) and not absorbs_ending { return true }

  part = Part.identifier(identifier)
  @all.all(route => not route.matches_through(path, depth) or route.parts[depth].covers(part))
}

// This is what keeping a word comes to.
pub proof fn fixed_word_stays(routes: Routes, template: Template, path: RequestPath, depth: Size) {
  require routes.are_kept_by(template, path)
  claim every route in routes.all {
    if route.matches_through(path, depth) and route.parts[depth] is :word(word) {
      template.parts[depth] == :word(word)
    }
  }
}

// So a template can stand in for its paths when it's compared with the routes.
pub proof fn covers_just_what_matches(routes: Routes, template: Template, path: RequestPath) {
  require routes.are_kept_by(template, path)
  claim every route in routes.all { route.covers(template) == route.matches(path) }
}

// Whether some route matches every path that the template does.
pub fn Routes.cover(self, template: Template) -> Bool { @all.any(route => route.covers(template)) }

// Whether the route leads to this place in the template, and has the same part there.
fn shares_part(route: Template, template: Template, depth: Size) -> Bool {
  require depth < template.parts.size

  route.parts.get(depth) == template.parts[depth]
    and every i in 0..depth { route.parts[i].covers(template.parts[i]) }
}

// Whether each of the template's words is one that some route has at that place.
pub fn Routes.know_words_of(self, template: Template) -> Bool {
  every depth, part in template.parts {
    part is :identifier(_) or @all.any(route => shares_part(route, template, depth))
  }
}

// The template keeps the path's segment as a word, though no route that the path follows that far
// has a word there.
pub spec fn Routes.is_stray_word(self, template: Template, path: RequestPath, depth: Size) -> Bool {
  template.parts.get(depth) is some(:word(_)) and every route in @all {
    not (route.matches_through(path, depth) and route.parts[depth] is :word(_))
  }
}

// A request for /users/me calls that route, and not /users/{id} too. But where neither of two
// routes is narrower, servers differ in which they choose, so a request that fits both calls both.
pub spec fn Routes.send_to(self, route: Template, path: RequestPath) -> Bool {
  route.matches(path) and every other in @all {
    not (other.matches(path) and route.covers(other) and not other.covers(route))
  }
}

// Returns a route that matches the path, and that no other such route is narrower than.
spec fn narrowest(all: [Template], path: RequestPath) -> Template? {
  last = all.last() else return none
  best = narrowest(all[..all.size - 1], path)
  if not last.matches(path) { return best }
  if best is some(so_far) and not (so_far.covers(last) and not last.covers(so_far)) {
    best
  } else {
    last
  }
}

proof fn narrowest_is_found(all: [Template], path: RequestPath) {
  claim if narrowest(all, path) is some(route) {
    all.has(route) and route.matches(path) and every other in all {
      not (other.matches(path) and route.covers(other) and not other.covers(route))
    }
  } else {
    every route in all { not route.matches(path) }
  }

  if all.last() is some(last) { narrowest_is_found(all[..all.size - 1], path) }
}

pub proof fn matching_path_is_sent(routes: Routes, path: RequestPath) {
  claim if any route in routes.all { route.matches(path) } {
    any route in routes.all { routes.send_to(route, path) }
  }

  narrowest_is_found(routes.all, path)
}

// Takes the templates of the logged paths.
pub fn Routes.is_called(self, route: Template, called: [Template]) -> Bool {
  claim result == any template in called {
    route.covers(template) and every other in @all {
      not (other.covers(template) and route.covers(other) and not other.covers(route))
    }
  }

  narrower = @all.filter(other => route.covers(other) and not other.covers(route))
  called.any(
    template => route.covers(template) and not narrower.any(other => other.covers(template))
  )
}
