// Tells a scanner's guesses from other requests, by how the server answered them.
import ./routes { Routes }
import ./traffic { Group, Traffic }

// A request that has a status was in quotes, so it has a method too.
pub fn is_miss(group: Group, routes: Routes) -> Bool {
  claim result
    == ((group.kind.failure == 404 or group.kind.failure == 405 or group.kind.failure == 410)
      and group.kind.method is some(method)
      and not any route in routes.all { route.fits(method, group.path) })

  group.kind.failure is some(404 | 405 | 410)
    and group.kind.method is some(method)
    and not routes.fit(method, group.path)
}

pub fn misses_in(traffic: Traffic, routes: Routes) -> List<Group> {
  traffic.groups().filter(group => is_miss(group, routes))
}

pub fn all_but_misses(traffic: Traffic, routes: Routes) -> List<Group> {
  traffic.groups().filter(group => not is_miss(group, routes))
}
