import ./model { task }
import ./subsystem { Policy }
import ./workload { Task }

// Runs the slots, and draws a letter for each tick of them: a capital in a hold, and a dash for
// waiting. Each slot has the rest of a budget.
fn draw(edit child: Child, slots: [(Int, Int)]) -> Text {
  var picture = ""
  for (start, end) in slots {
    var now = start
    while now < end {
      burst = child.run(now, end, budget: end - now)
      letters = match burst.activity {
        :run => ["a", "b"]
        :hold => ["A", "B"]
        :wait => ["-", "-"]
      }

      letter = if burst.task is some(rank) { letters[rank] } else { "." }
      picture.add(letter.repeat(burst.end - now))
      now = burst.end
    }
  }

  picture
}

fn pair(policy: Policy) -> Child {
  Child.new(Subsystem.new("team", policy, [task("a", 2, 5), task("b", 4, 7)]), [2, 4])
}

test "EDF meets a deadline that fixed priorities miss" {
  var by_deadline = pair(:edf), by_rate = pair(:rm)
  expect draw(edit by_deadline, [(0, 14)]) == "aabbbbaabbbbaa"
  expect draw(edit by_rate, [(0, 14)]) == "aabbbaabbbaabb"
  expect by_deadline.records(14)[1] == TaskRecord { finished: 2, missed: 0, worst_response: 6 }
  expect by_rate.records(14)[1] == TaskRecord { finished: 2, missed: 1, worst_response: 8 }
}

test "a job waits for its offset, and then for a slot" {
  var child = Child.new(Subsystem.new("team", :rm, [Task { ..task("a", 3, 10), offset: 2 }]), [3])
  expect draw(edit child, [(0, 3), (10, 13)]) == "..aaaa"
  expect child.records(13) == [TaskRecord { finished: 1, missed: 0, worst_response: 10 }]
}

test "jobs behind a stuck one are missed as they fall due" {
  var child = Child.new(Subsystem.new("team", :edf, [task("a", 1, 10, 4)]), [Int.max_value()])
  _ = draw(edit child, [(0, 23)])
  expect child.records(23) == [TaskRecord { missed: 2 }]
  expect child.records(24) == [TaskRecord { missed: 3 }]
}

// `b` holds for three ticks after its first, and the more urgent `a` comes at `offset`.
fn holding_pair(policy: Policy, offset: Int, b_cost: ActualCost = 5) -> Child {
  tasks = [Task { ..task("a", 1, 20, 8), offset }, Task { ..task("b", 5, 20), hold: 3, after: 1 }]
  Child.new(Subsystem.new("team", policy, tasks), [1, b_cost])
}

test "a more urgent job waits for a hold that has begun, but goes before one that hasn't" {
  (offset, picture) = each((1, "baBBBb"), (2, "bBBBab"), (4, "bBBBab"))
  var child = holding_pair(each(Policy.all), offset)
  expect draw(edit child, [(0, 6)]) == picture
}

test "a hold begins only if it fits in the budget, and only a more urgent job ends the wait" {
  var exact = holding_pair(:rm, offset: 9), short = holding_pair(:rm, offset: 2)
  expect draw(edit exact, [(0, 4)]) == "bBBB"
  expect draw(edit short, [(0, 3), (5, 7), (10, 15)]) == "b-a--BBBb."

  tasks = [Task { ..task("a", 3, 20), hold: 3 }, task("b", 1, 20)]
  var ahead = Child.new(Subsystem.new("team", :fp, tasks), [3, 1])
  expect draw(edit ahead, [(0, 2), (5, 9)]) == "--AAAb"
}

test "an overrun doesn't move, lengthen or repeat a hold" {
  var slow = holding_pair(:rm, 99, b_cost: 15), stuck = holding_pair(:rm, 99, Int.max_value())
  expect draw(edit slow, [(0, 26)]) == "bBBBbbbbbbbbbbb.....bBBBbb"
  expect draw(edit stuck, [(0, 26)]) == "bBBB" + "b".repeat(22)
}
