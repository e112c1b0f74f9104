// Chooses an order for a record's fields that needs little padding.
part of layout

// The members of one alignment that are still to be placed. The next one is at the end.
data Queue { alignment: Alignment, waiting: List<Size> }

// At each step, takes the member that needs the least padding, and of those the most strictly
// aligned. If every size is a multiple of its alignment, that's just a sort by alignment, which
// leaves no gaps. Otherwise small members fill the gaps. Returns none if the size overflows.
fn compact_order(members: [Member]) -> List<Size>? {
  claim terminates
  claim if result is some(order) {
    order.all(i => i < members.size) and every i in 0..members.size { order.has(i) }
  }

  var queues = queues_by_alignment(members), order = List<Size>(), end: ByteCount = 0
  while queues.find_min_by(queue => padding(end, queue.alignment)) is some(best) {
    invariant order.all(i => i < members.size) and are_positions(queues, members.size)
    invariant every i in 0..members.size { order.has(i) or is_waiting(queues, i) }
    decreases queues.sum(queue => queue.waiting.size + 1)

    next = queues[best].waiting.pop() else {
      _ = queues.remove(best)
      continue
    }

    order.push(next)
    end = try add(try align_up(end, queues[best].alignment), members[next].layout.size)
  }

  order
}

// The most strictly aligned come first. There are at most 63 queues.
fn queues_by_alignment(members: [Member]) -> List<Queue> {
  claim are_positions(result, members.size) and every i in 0..members.size { is_waiting(result, i) }

  var queues = List<Queue>()
  for i, member in reverse members {
    invariant are_positions(queues, members.size)

    alignment = member.layout.alignment
    if queues.find_where(queue => queue.alignment == alignment) is some(at) {
      queues[at].waiting.push(i)
    } else {
      queues.push(Queue { alignment, waiting: [i] })
    }
  }

  queues.sort_by(queue => -queue.alignment)
  queues
}

spec fn are_positions(queues: [Queue], count: Int) -> Bool {
  every queue in queues {
    every i in queue.waiting { i < count }
  }
}

spec fn is_waiting(queues: [Queue], i: Int) -> Bool {
  any queue in queues { queue.waiting.has(i) }
}
