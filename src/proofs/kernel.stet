part of kernel

// What a grant does to a child, as a function of nothing but that child and the grant's times.
spec fn after_running(child: Child, start: Int, end: Int) -> Child {
  decreases end - start

  if not (Int.min_value() <= start < end <= Int.max_value()) { return child }
  (next, stop) = after_burst(child, start, end)
  if stop <= start { next } else { after_running(next, stop, end) }
}

fn after_burst(take child: Child, start: Int, limit: Int) -> (Child, Int) {
  burst = child.run(start, limit)
  (child, burst.end)
}
