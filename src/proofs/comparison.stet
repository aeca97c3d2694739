// The steps on the way to the claims of `Comparison.of`.
part of comparison

// Whether `positions` has just the entries' ids, each with its entry's position.
spec fn is_index_of(positions: Map<Text, Size>, entries: [Entry]) -> Bool {
  every at, entry in entries { positions.get(entry.id) == at }
    and every id, at in positions { at < entries.size and entries[at].id == id }
}

// Whether the plan has each of these tasks, with its predecessors at their places.
spec fn Plan.is_of(self, tasks: [Task], releases: [Size?], times: Schedule, spare: Slack?) -> Bool {
  @places.size == tasks.size
    and @versions.size == tasks.size
    and every at, version in @versions {
      version.is_timed_as(tasks, releases, times, spare, at)
        and version.after.size == tasks[at].after.size
        and every i, link in tasks[at].after {
          @places.get(link.task) == version.after[i].task and version.after[i].is_like(link)
        }
    }
    and @finish.is_finish(spare)
    and @finish.after.size == @places.size
    and every at, link in @finish.after { link.task == @places[at] and link.is_plain() }
}

// Whether each version has been put in its place, and nothing else has changed.
spec fn Plan.has_filled(self, before: [Entry], entries: [Entry], side: Side) -> Bool {
  entries.size == before.size
    and @places.size == @versions.size
    and every at, place in @places {
      entries.get(place) is some(entry) and entry.version(side) == @versions[at]
    }
    and every position, entry in entries {
      entry.id == before[position].id
        and entry.name == before[position].name
        and entry.phases == before[position].phases
        and (side is :original or entry.original == before[position].original)
        and (side is :current or entry.current == before[position].current)
        and (entry.version(side) == before[position].version(side) or @places.has(position))
    }
}

proof fn placed_plan_is_held(
  plan: Plan,
  entries: [Entry],
  side: Side,
  tasks: [Task],
  releases: [Size?],
  times: Schedule,
  spare: Slack?,
) {
  require plan.is_of(tasks, releases, times, spare)
  require entries.last() is some(last) and last.version(side) == plan.finish
  require every a in 0..entries.size - 1 {
    every b in 0..a { entries[a].id != entries[b].id }
  }

  require every at, place in plan.places {
    stands_for(entries, place, tasks, at) and entries[place].version(side) == plan.versions[at]
  }

  require every position in 0..entries.size - 1 {
    entries[position].version(side) is none or plan.places.has(position)
  }

  claim holds_plan(entries, side, tasks, releases, times, spare)
}
