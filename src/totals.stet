// Counts an upload's instruments and orders.
import json { Json }
import ./groups { Schedule }
import ./report { Line, Resting }

pub data Counts is Json { orders: Int = 0, moved: Int = 0, cancelled: Int = 0 }

// Both maps have every group, in the table's order, and are empty if the upload has no groups.
pub data Totals { whole: Counts, by_group: Map<Text, Counts>, instruments: Map<Text, Int> }

pub fn Totals.new(schedule: Schedule, orders: [Resting], reports: Map<Text, List<Line>>) -> Totals {
  instruments = group_sizes(schedule)
  var whole = Counts {}, by_group = Map.of(instruments.keys(), group => (group, Counts {}))
  for resting in orders {
    whole.orders += 1
    if schedule.group_of.get(resting.order.instrument) is some(group) {
      by_group[group].orders += 1
    }
  }

  for _, lines in reports {
    for line in lines {
      whole.count_action(line)
      if schedule.group_of.get(line.order.instrument) is some(group) {
        by_group[group].count_action(line)
      }
    }
  }

  Totals { whole, by_group, instruments }
}

fn Counts.count_action(edit self, line: Line) {
  match line.action {
    :move(_) => @moved += 1
    :cancel(_) => @cancelled += 1
  }
}

// The number of instruments in each group.
pub fn group_sizes(schedule: Schedule) -> Map<Text, Int> {
  :grouped(tables) = schedule.tables else return Map()
  var sizes = Map.of(tables.keys(), group => (group, 0))
  for _, group in schedule.group_of { sizes[group] += 1 }
  sizes
}
