import ./model { task }
import ./subsystem { Policy }
import ./workload { Task }

// Runs the slots, and draws a letter for each tick of them: a capital in a hold, and a dash for
// waiting. Each slot has the rest of a budget.
fn draw(edit child: Child, slots: [(Int, Int)]) -> Text {
  var picture = ""
  for (start, end) in slots {
    var now = start
    while now < end {
      burst = child.run(now, end, budget: end - now)
      letters = match burst.activity {
        :run => ["a", "b"]
        :hold => ["A", "B"]
        :wait => ["-", "-"]
      }

      letter = if burst.task is some(rank) { letters[rank] } else { "." }
      picture.add(letter.repeat(burst.end - now))
      now = burst.end
    }
  }

  picture
}

fn pair(policy: Policy) -> Child {
  Child.new(Subsystem.new("team", policy, [task("a", 2, 5), task("b", 4, 7)]), [2, 4])
}

test "EDF meets a deadline that fixed priorities miss" {
  var by_deadline = pair(:edf), by_rate = pair(:rm)
  expect draw(edit by_deadline, [(0, 14)]) == "aabbbbaabbbbaa"
  expect draw(edit by_rate, [(0, 14)]) == "aabbbaabbbaabb"
  expect by_deadline.records(14)[1] == TaskRecord { finished: 2, missed: 0, worst_response: 6 }
  expect by_rate.records(14)[1] == TaskRecord { finished: 2, missed: 1, worst_response: 8 }
}

test "a job waits for its offset, and then for a slot" {
  var child = Child.new(Subsystem.new("team", :rm, [Task { ..task("a", 3, 10), offset: 2 }]), [3])
  expect draw(edit child, [(0, 3), (10, 13)]) == "..aaaa"
  expect child.records(13) == [TaskRecord { finished: 1, missed: 0, worst_response: 10 }]
}

test "jobs behind a stuck one are missed as they fall due" {
  var child = Child.new(Subsystem.new("team", :edf, [task("a", 1, 10, 4)]), [Int.max_value()])
  _ = draw(edit child, [(0, 23)])
  expect child.records(23) == [TaskRecord { missed: 2 }]
  expect child.records(24) == [TaskRecord { missed: 3 }]
}

// `b` holds for three ticks after its first, and the more urgent `a` comes at `offset`.
fn holding_pair(policy: Policy, offset: Int, b_cost: ActualCost = 5) -> Child {
  tasks = [Task { ..task("a", 1, 20, 8), offset }, Task { ..task("b", 5, 20), hold: 3, after: 1 }]
  Child.new(Subsystem.new("team", policy, tasks), [1, b_cost])
}

test "a more urgent job waits for a hold that has begun, but goes before one that hasn't" {
  (offset, picture) = each((1, "baBBBb"), (2, "bBBBab"), (4, "bBBBab"))
  var child = holding_pair(each(Policy.all), offset)
  expect draw(edit child, [(0, 6)]) == picture
}

test "a hold begins only if it fits in the budget, and only a more urgent job ends the wait" {
  var exact = holding_pair(:rm, offset: 9), short = holding_pair(:rm, offset: 2)
  expect draw(edit exact, [(0, 4)]) == "bBBB"
  expect draw(edit short, [(0, 3), (5, 7), (10, 15)]) == "b-a--BBBb."

  tasks = [Task { ..task("a", 3, 20), hold: 3 }, task("b", 1, 20)]
  var ahead = Child.new(Subsystem.new("team", :fp, tasks), [3, 1])
  expect draw(edit ahead, [(0, 2), (5, 9)]) == "--AAAb"
}

test "an overrun doesn't move, lengthen or repeat a hold" {
  var slow = holding_pair(:rm, 99, b_cost: 15), stuck = holding_pair(:rm, 99, Int.max_value())
  expect draw(edit slow, [(0, 26)]) == "bBBBbbbbbbbbbbb.....bBBBbb"
  expect draw(edit stuck, [(0, 26)]) == "bBBB" + "b".repeat(22)
}

fn dropping(take plain: Task) -> Task { Task { ..plain, late: :drop } }

test "a job is dropped at its deadline, and the next starts afresh" {
  tasks = [dropping(task("a", 2, 6, 3)), task("b", 1, 12)]
  var child = Child.new(Subsystem.new("team", each(Policy.all), tasks), [4, 1])
  expect draw(edit child, [(0, 12)]) == "aaab..aaa..."
  expect child.records(12)
    == [TaskRecord { missed: 2 }, TaskRecord { finished: 1, worst_response: 4 }]
}

test "a job that finishes exactly at its deadline isn't dropped" {
  var child = Child.new(Subsystem.new("team", :rm, [dropping(task("a", 2, 6, 3))]), [3])
  expect draw(edit child, [(0, 6)]) == "aaa..."
  expect child.records(6) == [TaskRecord { finished: 1, worst_response: 3 }]
}

test "a job that's due between budgets is missed once, and doesn't run in the next" {
  var child = Child.new(Subsystem.new("team", :edf, [dropping(task("a", 2, 10, 4))]), [2])
  expect draw(edit child, [(0, 1)]) == "a"
  expect child.records(3) == [TaskRecord {}] and child.records(4) == [TaskRecord { missed: 1 }]
  expect draw(edit child, [(8, 13)]) == "..aa."
  expect child.records(13) == [TaskRecord { finished: 1, missed: 1, worst_response: 2 }]
}

test "jobs that never started are dropped all at once" {
  long = 1_000_000_000_000
  tasks = [task("a", long, long), dropping(task("b", 1, 2))]
  var child = Child.new(Subsystem.new("team", :fp, tasks), [long - 1, 1])
  expect child.run(0, 1, budget: long).task == 0
  expect child.run(1, long, budget: long).end == long - 1
  expect child.run(long - 1, long, budget: 1).task == 1
  expect child.records(long)[1]
    == TaskRecord { finished: 1, missed: long / 2 - 1, worst_response: 2 }
}

// `a` is due at 5, and holds for three ticks after its first.
fn dropping_holder(cost: ActualCost) -> Child {
  tasks = [Task { ..dropping(task("a", 4, 10, 5)), hold: 3, after: 1 }, task("b", 1, 20)]
  Child.new(Subsystem.new("team", each(Policy.all), tasks), [cost, 1])
}

test "a hold outlasts the deadline, and its job is dropped even if it has no work left" {
  var child = dropping_holder(each(4, 5, Int.max_value()))
  expect draw(edit child, [(3, 9)]) == "aAAAb."
  expect child.records(9)[0] == TaskRecord { missed: 1 }
  expect draw(edit child, [(10, 14)]) == "aAAA"
}

test "a run can end in the hold of a job that's already missed" {
  var child = dropping_holder(4)
  expect child.run(3, 6, budget: 9).end == 4
  expect child.run(4, 6, budget: 8) == Burst { end: 5, task: 0, activity: :hold }
  expect child.run(5, 6, budget: 7) == Burst { end: 6, task: 0, activity: :hold }
  expect child.records(6)[0] == TaskRecord { missed: 1 }
}

test "a job that hasn't begun its hold by the deadline never does" {
  var waiting = dropping_holder(4), reached = dropping_holder(4)
  expect draw(edit waiting, [(3, 6)]) == "a-b"
  expect draw(edit reached, [(4, 9)]) == "ab..."
}
