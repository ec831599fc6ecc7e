// The documented routes, and what they say about the paths that were logged.
import ./address { RequestPath, Segment }
import ./log_line { Method }
import ./template { Identifier, Part, Template, has_ending }

pub data Route { method: Method?, path: Template }

pub fn Route.takes(self, method: Str) -> Bool {
  own = @method else return true
  method == own or (method == "HEAD" and own == "GET")
}

pub spec fn Route.fits(self, method: Str, path: RequestPath) -> Bool {
  @path.matches(path)
    and (@method is none or @method == method or (@method == "GET" and method == "HEAD"))
}

// Whether the route takes every request that has this method and this template.
pub fn Route.covers(self, method: Str, template: Template) -> Bool {
  @takes(method) and @path.covers(template)
}

pub fn Route.text(self) -> Text {
  if @method is some(method) { "{method} {@path.text()}" } else { @path.text() }
}

pub type Routes {
  pub readonly all: List<Route>,

  // Their different paths, which are all that matters to templates.
  pub readonly paths: List<Template>,

  // All that the routes have, so that most segments need no search of them.
  words: Set<Segment>,
  endings: Set<List<u8>>,

  // Each route under one of its words, or under none if it has no word, so that each of a scanner's
  // many guesses is compared with few routes.
  by_word: Map<Segment?, List<Route>>,
}
  claim is_index_of(@by_word, @all)
  claim every route in @all { @paths.has(route.path) }
  claim every path in @paths {
    any route in @all { route.path == path }
  }
  claim every route in @paths {
    every part in route.parts { is_listed(part, @words, @endings) }
  }

spec fn is_listed(part: Part, words: Set<Segment>, endings: Set<List<u8>>) -> Bool {
  match part {
    :word(word) => words.has(word)
    :identifier(parameter) => endings.has(parameter.ending)
  }
}

spec fn is_index_of(by_word: Map<Segment?, List<Route>>, all: [Route]) -> Bool {
  (every route in all {
    any _, filed in by_word { filed.has(route) }
  })
    and every key, filed in by_word {
      every route in filed {
        all.has(route) and if key is some(word) { route.path.parts.has(:word(word)) } else { true }
      }
    }
}

fn index_by_word(all: [Route]) -> Map<Segment?, List<Route>> {
  claim is_index_of(result, all)

  var by_word = Map<Segment?, List<Route>>()
  for route in all {
    words = route.path.parts.filter_map(part => if part is :word(word) { copy word } else { none })
    least_used: Segment? = words.min_by(word => by_word.get(word)?.size else 0)
    by_word.get_or_insert(least_used, []).push(route)
  }

  by_word
}

// The template matches the path, and has every word and ending that a route fixes along that path.
pub spec fn Routes.are_kept_by(self, template: Template, path: RequestPath) -> Bool {
  template.matches(path)
    and every depth in 0..path.size { @are_kept_at(template.parts[depth], path, depth) }
}

pub spec fn Routes.are_kept_at(self, part: Part, path: RequestPath, depth: Size) -> Bool {
  every route in @paths {
    if route.matches_through(path, depth) { route.parts[depth].covers(part) }
  }
}

pub fn Routes.new(take all: List<Route>) -> Routes {
  // The report's claims are about `all`, so they'd say nothing of a route that was dropped here.
  claim result.all == old all

  paths = Set.of(all.map(route => copy route.path)).keys()
  var words = Set<Segment>(), endings = Set<List<u8>>()
  for route in paths {
    for part in route.parts {
      match part {
        :word(word) => words.add(word)
        :identifier(parameter) => endings.add(parameter.ending)
      }
    }
  }

  Routes { by_word: index_by_word(all), all, paths, words, endings }
}

// Whether the request fits some route, by method and path.
pub fn Routes.fit(self, method: Str, path: RequestPath) -> Bool {
  claim result == any route in @all { route.fits(method, path) }

  @fit_under(none, method, path) or path.any(segment => @fit_under(segment, method, path))
}

fn Routes.fit_under(self, word: Segment?, method: Str, path: RequestPath) -> Bool {
  filed = @by_word.get(word) else return false
  filed.any(route => route.takes(method) and route.path.matches(path))
}

// Whether the identifier matches the path's segment at `depth`, and absorbs no word or ending
// that's fixed there, in a route that the path has followed so far.
pub fn Routes.allow(self, identifier: Identifier, path: RequestPath, depth: Size) -> Bool {
  require depth < path.size
  claim result
    == (has_ending(path[depth], identifier.ending)
      and @are_kept_at(:identifier(identifier), path, depth))

  segment = path[depth]
  if not has_ending(segment, identifier.ending) { return false }

  absorbs_ending =
    @endings.any(ending => has_ending(segment, ending) and not identifier.ending.ends_with(ending))
  if not @words.has(segment) and not absorbs_ending { return true }

  part = Part.identifier(identifier)
  @paths.all(route => not route.matches_through(path, depth) or route.parts[depth].covers(part))
}

// Backs the promise that **a documented word is never absorbed into an identifier.** The lists
// claim `are_kept_by`, and this shows that the word is then in the template. Like any lemma, it's
// proved without being called.
pub proof fn fixed_word_stays(routes: Routes, template: Template, path: RequestPath, depth: Size) {
  require routes.are_kept_by(template, path)
  claim every route in routes.paths {
    if route.matches_through(path, depth) and route.parts[depth] is :word(word) {
      template.parts[depth] == :word(word)
    }
  }
}

// So a template can stand in for its paths when it's compared with the routes.
pub proof fn covers_just_what_matches(routes: Routes, template: Template, path: RequestPath) {
  require routes.are_kept_by(template, path)
  claim every route in routes.paths { route.covers(template) == route.matches(path) }
}

// Whether some route matches every path that the template does.
pub fn Routes.cover(self, template: Template) -> Bool {
  @paths.any(route => route.covers(template))
}

// Whether some routes cover the template, but none of those takes the method.
pub fn Routes.lack_method(self, method: Str, template: Template) -> Bool {
  @cover(template) and not @all.any(route => route.covers(method, template))
}

// Whether the route leads to this place in the template, and has the same part there.
fn shares_part(route: Template, template: Template, depth: Size) -> Bool {
  require depth < template.parts.size

  route.parts.get(depth) == template.parts[depth]
    and every i in 0..depth { route.parts[i].covers(template.parts[i]) }
}

// Whether each of the template's words is one that some route has at that place.
pub fn Routes.know_words_of(self, template: Template) -> Bool {
  every depth, part in template.parts {
    part is :identifier(_) or @paths.any(route => shares_part(route, template, depth))
  }
}

// The template keeps the path's segment as a word, though no route that the path follows that far
// has a word there.
pub spec fn Routes.is_stray_word(self, template: Template, path: RequestPath, depth: Size) -> Bool {
  template.parts.get(depth) is some(:word(_)) and every route in @paths {
    not (route.matches_through(path, depth) and route.parts[depth] is :word(_))
  }
}

// Methods don't make a route narrower.
pub fn Route.is_narrower_than(self, other: Route) -> Bool {
  other.path.covers(@path) and not @path.covers(other.path)
}

// A request for /users/me calls that route, and not /users/{id} too. But where neither of two
// routes is narrower, servers differ in which they choose, so a request that fits both calls both.
pub spec fn Routes.send_to(self, route: Route, method: Str, path: RequestPath) -> Bool {
  route.fits(method, path) and every other in @all {
    not (other.fits(method, path)
      and route.path.covers(other.path)
      and not other.path.covers(route.path))
  }
}

// Returns a route that the request fits, and that no other such route is narrower than.
spec fn narrowest(all: [Route], method: Str, path: RequestPath) -> Route? {
  last = all.last() else return none
  best = narrowest(all[..all.size - 1], method, path)
  if not last.fits(method, path) { return best }
  if best is some(so_far) and not last.is_narrower_than(so_far) { best } else { last }
}

proof fn narrowest_is_found(all: [Route], method: Str, path: RequestPath) {
  claim if narrowest(all, method, path) is some(route) {
    all.has(route) and route.fits(method, path) and every other in all {
      not (other.fits(method, path) and other.is_narrower_than(route))
    }
  } else {
    every route in all { not route.fits(method, path) }
  }

  if all.last() is some(last) { narrowest_is_found(all[..all.size - 1], method, path) }
}

pub proof fn fitting_request_is_sent(routes: Routes, method: Str, path: RequestPath) {
  claim if any route in routes.all { route.fits(method, path) } {
    any route in routes.all { routes.send_to(route, method, path) }
  }

  narrowest_is_found(routes.all, method, path)
}
