// Runs numbered jobs on all cores. One of them takes the results in order, and runs a job itself
// whenever the next result isn't ready.
//
// `cores.fold` does much the same, but here one function takes all the results, so it can do so
// inside a save, and each core keeps its buffers between jobs.
import cores
import tasks { Notify }

// The jobs from `taken` up to `started` have a slot each, which is empty until they're done.
pub port type Relay<R: Owned> {
  jobs: Size,
  slots: List<R?>,
  started: Size = 0,
  taken: Size = 0,
  has_room: Notify,
  has_result: Notify,
}

// The work was stopped, because another part of it failed. That failure is the one reported.
pub data Stopped {}

// Keeps at most `ahead` results that haven't been taken.
pub fn new<R: Owned>(jobs: Size, ahead: Size) -> Relay<R> {
  require ahead > 0

  Relay { jobs, slots: List.filled_by(ahead, _ => none), has_room: Notify(), has_result: Notify() }
}

// Returns what `consume` does on one core, and calls `produce` on the others. They have to call
// `each_result` and `each_job`, with the same work.
pub fn run<R: Owned, T: Copy + Owned, E: Copy>(
  relay: port Relay<R>,
  produce: concurrent fn() fails E,
  consume: concurrent fn() -> T fails E,
) -> T {
  threads = min(cores.count(), max(relay.job_count(), 1))
  with Answer<T> = Kept<T> { value: none } {
    cores.each(threads, core => if core == 0 { Answer<T>.put(consume()) } else { produce() })
    Answer<T>.collect() else panic("`consume` has returned")
  }
}

port Answer<T: Owned> {
  put(take value: T)
  collect() -> T?
}

locked type Kept<T: Owned> { value: T? }

Kept<T: Owned> is Answer<T> {
  fn put(edit self, take value: T) { @value = value }

  fn collect(edit self) -> T? { @value.take() }
}

pub fn each_job<R: Owned, E>(relay: port Relay<R>, work: fn(Size) -> R fails E) {
  while relay.room_signal().wait_for_item(() => relay.start()) is :ok(job)
      and job < relay.job_count() {
    relay.finish(job, work(job))
  }
}

pub fn each_result<R: Owned, E>(
  relay: port Relay<R>,
  work: fn(Size) -> R fails E | Stopped,
  use: fn(take R) fails E | Stopped,
) {
  var left = relay.job_count()
  while left > 0 {
    match take relay.result_signal().wait_for_item(() => relay.next_turn()) {
      :ok(:use(result)) => {
        use(result)
        left -= 1
      }
      :ok(:work(job)) => relay.finish(job, work(job))
      :not_yet | :done => fail Stopped {}
    }
  }
}

pub type Turn<R> = use(R) | work(Size)

internal fn Relay.job_count(self) -> Size { @jobs }

internal fn Relay.room_signal(self) -> Notify { @has_room }

internal fn Relay.result_signal(self) -> Notify { @has_result }

// Returns the next job, the number of jobs if there are no more, or none if there's no room yet.
internal fn Relay.start(edit self) -> Size? {
  if @started == @jobs { return @jobs }
  if @started == @taken + @slots.size { return none }
  @started += 1
  @started - 1
}

internal fn Relay.finish(edit self, job: Size, take result: R) {
  @slots[job % @slots.size] = result
  if job == @taken { @has_result.wake_all() }
}

// Waking a thread is slow, so the other cores sleep until half of the slots are free.
internal fn Relay.next_turn(edit self) -> Turn<R>? {
  if take @slots[@taken % @slots.size].take() is some(result) {
    @taken += 1
    if @started - @taken <= @slots.size / 2 { @has_room.wake_all() }
    return :use(result)
  }

  if @start() is some(job) and job < @jobs { :work(job) } else { none }
}
