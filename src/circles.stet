// Finds and names circular predecessors.
import graph { Graph }
import ./schedule { links }
import ./task_list { Task }

// A group of tasks that all wait for one another. In `ring`, each task waits for the next, and the
// last for the first. `others` are the rest of the group, which are on further rings.
pub data Circle { ring: List<Size>, others: List<Size> }

// `held_by` has an item for each task. That's the position in `all` of the circle that the task is
// in, or else of one that it waits for, directly or not.
pub data Circles { all: List<Circle>, held_by: List<Size?> }

pub fn Circles.of(tasks: [Task]) -> Circles {
  network = links(tasks)
  components = network.strongly_connected_components()
  var circles = Circles { all: [], held_by: List.filled(tasks.size, none) }

  // Components come after the ones that they wait for.
  for component in 0..components.count {
    members: List<Size> = components.members(component).map(member => Size(member)).sorted()
    first = members[0]
    if network.is_on_cycle(components, first) {
      for member in members { circles.held_by[member] = circles.all.size }
      circles.all.push(circle_among(tasks, members))
    } else {
      circles.held_by[first] =
        tasks[first].after.filter_map(link => circles.held_by[link.task]).min()
    }
  }

  circles
}

// The ring is the shortest one through the first member.
fn circle_among(tasks: [Task], members: [Size]) -> Circle {
  numbers =
    Map.of(List.filled_by(members.size, number => number), number => (members[number], number))
  inside = Graph.of(members, (edit edges, member) => {
    edges.add_all(tasks[member].after.filter_map(link => numbers.get(link.task).map(n => Int(n))))
  })

  path = inside.shortest_path(0, number => number == 0) else panic("the members are on a cycle")
  ring = path[..path.size - 1].map(number => members[number])
  on_ring = Set.of(ring)
  Circle { ring, others: members.filter(member => not on_ring.has(member)) }
}

// Names a circle's tasks by their ids, since those are what the user has to mend in the file.
pub fn Circle.describe(self, tasks: [Task]) -> Text {
  first = tasks[@ring[0]].id
  if @ring.size == 1 and @others.is_empty() { return "{first} waits for itself" }

  rest = @ring[1..].map(at => copy tasks[at].id) + [copy first]
  text = "{first} waits for {rest.join(", which waits for ")}"
  if @others.is_empty() { return text }
  "{text}. Also caught up in it: {@others.map(at => copy tasks[at].id).join(", ")}"
}
