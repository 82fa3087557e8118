// A vat's queue. Nothing is saved when a turn runs out, since who has the turn follows from the
// clock. The server plays by these functions, and the page uses the same ones to count down.

pub type TurnSeconds = Int where 15 <= it <= 120, "Choose from 15 to 120 seconds."

// The first of `people` has had the turn since `began_at`.
pub data Queue { people: List<Text> = [], began_at: Moment = Moment.epoch() }

pub fn Queue.holder(self) -> Text? { @people.first() }

// The queue without those whose time is up by `now`.
pub fn Queue.at(self, now: Moment, seconds: TurnSeconds) -> Queue {
  spec gone = @people.size - result.people.size
  spec length = seconds * 1_000_000

  // People only go from the front, and each has had a whole turn.
  claim gone >= 0 and result.people == @people[gone..]
  claim gone == 0 or @began_at.micros() + gone * length <= now.micros()

  // The turn that's on began as the last one ended, and still has some time left.
  claim if not result.people.is_empty() {
    result.began_at.micros() == @began_at.micros() + gone * length
      and now.micros() < result.began_at.micros() + length
  }

  turn = Duration.from_seconds(seconds)
  over = max(0, (now - @began_at) / turn)
  if over >= @people.size { return Queue {} }
  Queue { people: @people[over..], began_at: @began_at + turn * over }
}

// This and `left_by` are for a queue as it is at `now`.
pub fn Queue.joined_by(self, person: Str, now: Moment) -> Queue {
  Queue {
    people: @people + [Text(person)],
    began_at: if @people.is_empty() { now } else { @began_at },
  }
}

pub fn Queue.left_by(self, person: Str, now: Moment) -> Queue {
  Queue {
    people: @people.filter(other => other != person),
    began_at: if @holder() == person { now } else { @began_at },
  }
}

// It's rounded up, so a turn that's still on never shows 0.
pub fn Queue.seconds_left(self, now: Moment, seconds: TurnSeconds) -> Int {
  seconds - (now - @began_at).micros().floor_div(1_000_000)
}

// Whatever someone else does, I stay in the queue, nobody gets ahead of me, and a turn that I have
// keeps all of its time.
pub proof fn nobody_costs_me_my_place(queue: Queue, me: Text, other: Text, now: Moment) {
  require queue.people.has(me) and other != me
  claim keeps_place(me, queue, queue.joined_by(other, now))
  claim keeps_place(me, queue, queue.left_by(other, now))

  ahead = queue.people.find(me) else 0
  filter_join(queue.people[..ahead], queue.people[ahead..], it => it != other)
  prove queue.people[..ahead] + queue.people[ahead..] == queue.people
}

spec fn keeps_place(me: Text, earlier: Queue, later: Queue) -> Bool {
  earlier.people.find(me) is some(was)
    and later.people.find(me) is some(position)
    and position <= was
    and (was > 0 or later.began_at == earlier.began_at)
}
