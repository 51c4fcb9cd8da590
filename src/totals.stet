// Counts an upload's instruments and orders.
import json { Json }
import ./groups { Schedule }
import ./report { Line, Resting }

pub data Counts is Json { orders: Int = 0, moved: Int = 0, cancelled: Int = 0 }

// Both maps have every group, in the table's order, and are empty if the upload has no groups.
pub data Totals { whole: Counts, by_group: Map<Text, Counts>, instruments: Map<Text, Int> }

pub fn Totals.new(schedule: Schedule, orders: [Resting], reports: Map<Text, List<Line>>) -> Totals {
  claim result.whole.orders == orders.size
  claim if schedule.tables is :grouped(_) { add_up_to(result.by_group, result.whole) }
  claim identical(result.instruments, group_sizes(schedule))

  (has_groups, instruments) = (schedule.tables is :grouped(_), group_sizes(schedule))
  var whole = Counts {}, by_group = Map.of(instruments.keys(), group => (group, Counts {}))
  for resting in orders {
    invariant if has_groups { add_up_to(by_group, whole) }

    whole.orders += 1
    if has_groups {
      by_group[schedule.group_of[resting.order.instrument]].orders += 1
    }
  }

  for _, lines in reports {
    invariant if has_groups { add_up_to(by_group, whole) }

    for line in lines {
      invariant if has_groups { add_up_to(by_group, whole) }

      whole.count_action(line)
      if has_groups {
        by_group[schedule.group_of[line.order.instrument]].count_action(line)
      }
    }
  }

  Totals { whole, by_group, instruments }
}

pub spec fn add_up_to(by_group: Map<Text, Counts>, whole: Counts) -> Bool {
  by_group.values().sum(own => own.orders) == whole.orders
    and by_group.values().sum(own => own.moved) == whole.moved
    and by_group.values().sum(own => own.cancelled) == whole.cancelled
}

fn Counts.count_action(edit self, line: Line) {
  match line.action {
    :move(_) => @moved += 1
    :cancel(_) => @cancelled += 1
  }
}

// The number of instruments in each group.
pub fn group_sizes(schedule: Schedule) -> Map<Text, Int> {
  :grouped(tables) = schedule.tables else return Map()
  var sizes = Map.of(tables.keys(), group => (group, 0))
  for _, group in schedule.group_of { sizes[group] += 1 }
  sizes
}
