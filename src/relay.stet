// Shares out numbered jobs among the cores, and passes their results to one core in order.
//
// Saving the output is the longest task that can't be divided, so the core that does it, the
// leader, only takes a job when it has nothing to save. `cores.fold_stream` can't be used for this,
// since its results go to any core, and a save's `add` can't.
import tasks

// The jobs are drawn from a source, which one core holds at a time.
pub port type Relay<Source: Owned, Result: Owned> {
  changed: tasks.Notify,
  // How many jobs may have been drawn whose results the leader hasn't collected.
  window: Size,
  source: Source? = none,
  is_spent: Bool = false,
  is_closed: Bool = false,
  // These are the results of the jobs from `first_ticket` on, or none for a job that's under way.
  results: Deque<Result?> = Deque(),
  first_ticket: Int = 0,
  // Results that have been collected, whose memory can be used again.
  spares: List<Result> = [],
}

pub fn new<Source: Owned, Result: Owned>(window: Size) -> Relay<Source, Result> {
  require window > 0

  Relay { changed: tasks.Notify.new(), window }
}

// Runs all of a source's jobs, with whatever help there is, and returns the spent source. `work`
// may get an earlier result to overwrite. Each core has its own `bench`, for its scratch space.
pub fn lead<Source: Owned, Result: Owned, Bench: Owned, Job: Owned, E>(
  relay: port Relay<Source, Result>,
  take source: Source,
  edit bench: Bench,
  draw: fn(edit Source, edit Bench) -> Job?,
  work: fn(take Job, edit Bench, take Result?) -> Result,
  collect: fn(edit Result) fails E,
) -> Source fails E {
  relay.offer(source)
  loop {
    match take wait_for_turn(relay, true) {
      :draw(held, ticket) => run_job(relay, held, ticket, edit bench, draw, work)
      :collect(result) => {
        var collected = result
        collect(edit collected)
        relay.recycle(collected)
      }
      :finish(spent) => return spent
      :leave => panic("nothing but the leader ends the relay")
    }
  }
}

// Runs jobs for the leader, until it closes the relay or fails.
pub fn help<Source: Owned, Result: Owned, Bench: Owned, Job: Owned>(
  relay: port Relay<Source, Result>,
  edit bench: Bench,
  draw: fn(edit Source, edit Bench) -> Job?,
  work: fn(take Job, edit Bench, take Result?) -> Result,
) {
  loop {
    :draw(held, ticket) = take wait_for_turn(relay, false) else return
    run_job(relay, held, ticket, edit bench, draw, work)
  }
}

fn wait_for_turn<Source: Owned, Result: Owned>(
  relay: port Relay<Source, Result>,
  is_leader: Bool,
) -> Turn<Source, Result> {
  :ok(turn) = take relay.signal().wait_for_item(() => relay.next_turn(is_leader)) else return :leave
  turn
}

fn run_job<Source: Owned, Result: Owned, Bench: Owned, Job: Owned>(
  relay: port Relay<Source, Result>,
  take source: Source,
  ticket: Int,
  edit bench: Bench,
  draw: fn(edit Source, edit Bench) -> Job?,
  work: fn(take Job, edit Bench, take Result?) -> Result,
) {
  job = draw(edit source, edit bench) else return relay.retire(source)
  relay.offer(source)
  relay.hand_in(ticket, work(job, edit bench, relay.take_spare()))
}

// What a core should do next. `draw` has the ticket for the job's result.
pub type Turn<Source, Result> = draw(Source, Int) | collect(Result) | finish(Source) | leave

// Returns none if the core has to wait.
pub fn Relay.next_turn(edit self, is_leader: Bool) -> Turn<Source, Result>? {
  if @is_closed { return :leave }
  if is_leader and @results.first() is some(some(_)) {
    if @results.size == @window { @changed.wake_all() }
    @first_ticket += 1
    return :collect(try try @results.pop_front())
  }

  if @is_spent {
    return if is_leader and @results.is_empty() { :finish(try @source.take()) } else { none }
  }

  if @results.size == @window { return none }
  source = try @source.take()
  @results.push_back(none)
  :draw(source, @first_ticket + @results.size - 1)
}

pub fn Relay.signal(self) -> tasks.Notify { @changed }

// Lets the next job be drawn.
pub fn Relay.offer(edit self, take source: Source) {
  (@source, @is_spent) = (source, false)
  @changed.wake_all()
}

// Takes back a source that had no job left, and the ticket that went with it.
pub fn Relay.retire(edit self, take source: Source) {
  (@source, @is_spent) = (source, true)
  _ = @results.pop_back()
  @changed.wake_all()
}

pub fn Relay.hand_in(edit self, ticket: Int, take result: Result) {
  @results[ticket - @first_ticket] = result
  if ticket == @first_ticket { @changed.wake_all() }
}

pub fn Relay.recycle(edit self, take result: Result) { @spares.push(result) }

pub fn Relay.take_spare(edit self) -> Result? { @spares.pop() }

// Sends the helpers away.
pub fn Relay.close(edit self) {
  @is_closed = true
  @changed.wake_all()
}
