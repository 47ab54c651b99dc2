// Several queues taken together, such as a topic's partitions.
import ./bounds { Bounds }

// There's no age and no position if nothing is waiting.
pub data Summary {
  backlog: i128,  // Two queues' backlogs can already add up to more than an Int holds.
  oldest_age: Bounds?,
  furthest_behind: Int?,  // A position in the list of trackers, from 0.
}

pub Summary is Shown {
  fn text(self) -> Text {
    age = @oldest_age else return "empty"
    position = @furthest_behind else return "empty"
    "{@backlog} waiting, oldest {age}, queue {position} furthest behind"
  }
}
