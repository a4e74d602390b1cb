// Follows a path through symbolic links, even to a file that hasn't been made yet.
import file_details
import io
import system

// A full path, as the names from the root down.
type Names = List<Text>

// Each link on the way, and where they end.
data Route { links: List<Names>, end: Names }

// As in Linux, links are taken to form a loop if there are more than this.
const most_links = 40

// Unlike `io.is_within`, this follows a link to a file that's missing.
pub fn end_alike(first: Path, second: Path) -> Bool { route_of(first).end == route_of(second).end }

// package.stet lets the program write the current folder's .csv files, so the runtime won't write
// through a link among them to anywhere else. Asking it would print advice for a programmer.
pub fn leaves_csv_files(path: Path) -> Bool {
  (route, here) = (route_of(path), current_folder())
  route.links.any(link => is_in_csv(link, here)) and not is_in_csv(route.end, here)
}

fn is_in_csv(place: Names, folder: Names) -> Bool {
  place.size > folder.size
    and place[..folder.size] == folder
    and place[folder.size].ends_with(".csv")
}

fn route_of(path: Path) -> Route {
  var route = Route { links: [], end: current_folder() }
  var ahead = steps_of(path.display()).reversed()
  while ahead.pop() is some(step) {
    match step {
      "/" => route.end.clear()
      ".." => _ = route.end.pop()
      else => {
        route.end.push(step)
        target = target_of(route.end) else continue
        if route.links.size == most_links { fail io.error(path, :invalid) }
        route.links.push(route.end)
        _ = route.end.pop()
        ahead += steps_of(target).reversed()
      }
    }
  }

  route
}

// A full path's first step is "/".
fn steps_of(path: Str) -> List<Text> {
  names = path.split('/').filter(name => name != "" and name != ".").map(name => Text(name))
  if path.starts_with("/") { ["/"] + names } else { names }
}

fn current_folder() -> Names { copy steps_of(io.real_path("."))[1..] }

// Returns none if there's no link there, or none that we may look at, as on the way to a pipe.
fn target_of(place: Names) -> Text? {
  path = system.any_path("/{place.join("/")}")
  {
    if io.stat_no_follow(path)?.kind != :link { return none }
    system.decode_file_name(file_details.link_target(path))
  } catch io.Error { reason: :denied, .. } {
    none
  }
}
