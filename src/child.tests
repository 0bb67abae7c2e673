import ./model { task }
import ./subsystem { Policy }
import ./workload { Task }

// Runs the slots, and draws a letter for each tick of them.
fn draw(edit child: Child, slots: [(Int, Int)]) -> Text {
  var picture = ""
  for (start, end) in slots {
    var now = start
    while now < end {
      burst = child.run(now, end)
      letter = if burst.task is some(rank) { ["a", "b"][rank] } else { "." }
      picture.add(letter.repeat(burst.end - now))
      now = burst.end
    }
  }

  picture
}

fn pair(policy: Policy) -> Child {
  Child.new(Subsystem.new("team", policy, [task("a", 2, 5), task("b", 4, 7)]), [2, 4])
}

test "EDF meets a deadline that fixed priorities miss" {
  var by_deadline = pair(:edf), by_rate = pair(:rm)
  expect draw(edit by_deadline, [(0, 14)]) == "aabbbbaabbbbaa"
  expect draw(edit by_rate, [(0, 14)]) == "aabbbaabbbaabb"
  expect by_deadline.records(14)[1] == TaskRecord { finished: 2, missed: 0, worst_response: 6 }
  expect by_rate.records(14)[1] == TaskRecord { finished: 2, missed: 1, worst_response: 8 }
}

test "a job waits for its offset, and then for a slot" {
  var child = Child.new(Subsystem.new("team", :rm, [Task { ..task("a", 3, 10), offset: 2 }]), [3])
  expect draw(edit child, [(0, 3), (10, 13)]) == "..aaaa"
  expect child.records(13) == [TaskRecord { finished: 1, missed: 0, worst_response: 10 }]
}

test "jobs behind a stuck one are missed as they fall due" {
  var child = Child.new(Subsystem.new("team", :edf, [task("a", 1, 10, 4)]), [Int.max_value()])
  _ = draw(edit child, [(0, 23)])
  expect child.records(23) == [TaskRecord { missed: 2 }]
  expect child.records(24) == [TaskRecord { missed: 3 }]
}
