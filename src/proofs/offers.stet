// What stays true while offers are being made.
part of offers

spec fn Entry.is_ahead_of(self, other: Entry) -> Bool {
  if @is_late != other.is_late { return other.is_late }
  @score < other.score or (@score == other.score and @child < other.child)
}

// The entry is one of the children's waits for this school.
spec fn Entry.is_for(self, children: [Waiter], school: Int) -> Bool {
  @child < children.size
    and @at < children[@child].waits.size
    and children[@child].waits[@at].school == school
    and children[@child].waits[@at].is_late == @is_late
    and children[@child].waits[@at].score == @score
}

spec fn is_last_to_first(queue: [Entry]) -> Bool {
  every j in 0..queue.size {
    every i in 0..j { not queue[i].is_ahead_of(queue[j]) }
  }
}

spec fn is_queued(queues: [List<Entry>], wait: Wait, child: Size, at: Size) -> Bool {
  wait.school < queues.size
    and queues[wait.school].has(Entry { is_late: wait.is_late, score: wait.score, child, at })
}

// Every wait of the first `count` children is in its school's queue.
spec fn has_every_wait(queues: [List<Entry>], children: [Waiter], count: Int) -> Bool {
  every child, waiter in children {
    every at, wait in waiter.waits { child >= count or is_queued(queues, wait, child, at) }
  }
}

spec fn has_only_waits(queues: [List<Entry>], children: [Waiter]) -> Bool {
  every school, queue in queues {
    every entry in queue { entry.is_for(children, school) }
  }
}

spec fn Progress.is_sound(self, room: [Int], children: [Waiter]) -> Bool {
  @room.size == room.size
    and @queues.size == room.size
    and are_outcomes_of(children, @outcomes)
    and (every school in 0..room.size {
      @room[school] == room[school] - gain(children, @outcomes, school)
    })
    and has_only_waits(@queues, children)
    and (every queue in @queues { is_last_to_first(queue) })
    // A wait that's left hasn't had an offer.
    and (every child, waiter in children {
      every at, wait in waiter.waits {
        if at < @outcomes[child].waits_left { is_queued(@queues, wait, child, at) }
      }
    })
    // A child who has moved had room, and was ahead of all who haven't had an offer.
    and every child, waiter in children {
      if waiter.waits.get(@outcomes[child].waits_left) is some(won) {
        won.school < room.size and @room[won.school] >= 0 and every entry in @queues[won.school] {
          not comes_first(children[entry.child].waits[entry.at], entry.child, won, child)
        }
      }
    }
}
