// Runs numbered jobs on all cores, while one more thread takes their results in order.
//
// `cores.fold` does much the same, but can't feed `io.save_with`, which sends a file to the disk as
// it's written and so has little left to sync. Here each worker also keeps its buffers between
// jobs.
import cores
import tasks { Notify }

// The jobs from `taken` up to `started` have a slot each, which is empty until they're done.
pub port type Relay<R: Owned> {
  jobs: Size,
  slots: List<R?>,
  started: Size = 0,
  taken: Size = 0,
  has_room: Notify,
  has_result: Notify,
}

// The work was stopped, because another part of it failed. That failure is the one reported.
pub data Stopped {}

// Keeps at most `ahead` results that haven't been taken.
pub fn new<R: Owned>(jobs: Size, ahead: Size) -> Relay<R> {
  require ahead > 0

  Relay { jobs, slots: List.filled_by(ahead, _ => none), has_room: Notify(), has_result: Notify() }
}

// Calls `produce` on each core, and returns what `consume` does. The first has to call `each_job`,
// and the second `each_result`.
pub fn run<R: Owned, T: Copy + Owned, E: Copy>(
  relay: port Relay<R>,
  produce: concurrent fn() fails E,
  consume: concurrent fn() -> T fails E,
) -> T {
  workers = min(min(cores.count(), cores.most_threads), relay.job_count())
  with Answer<T> = Kept<T> { value: none } {
    cores.each(workers + 1, core => if core == 0 { Answer<T>.put(consume()) } else { produce() })
    Answer<T>.collect() else panic("`consume` has returned")
  }
}

port Answer<T: Owned> {
  put(take value: T)
  collect() -> T?
}

locked type Kept<T: Owned> { value: T? }

Kept<T: Owned> is Answer<T> {
  fn put(edit self, take value: T) { @value = value }

  fn collect(edit self) -> T? { @value.take() }
}

pub fn each_job<R: Owned, E>(relay: port Relay<R>, work: fn(Size) -> R fails E) {
  while relay.room_signal().wait_for_item(() => relay.start()) is :ok(job)
      and job < relay.job_count() {
    relay.finish(job, work(job))
  }
}

pub fn each_result<R: Owned, E>(relay: port Relay<R>, use: fn(take R) fails E | Stopped) {
  for _ in 0..relay.job_count() {
    :ok(result) = take relay.result_signal().wait_for_item(() => relay.next()) else fail Stopped {}
    use(result)
  }
}

internal fn Relay.job_count(self) -> Size { @jobs }

internal fn Relay.room_signal(self) -> Notify { @has_room }

internal fn Relay.result_signal(self) -> Notify { @has_result }

// Returns the next job, the number of jobs if there are no more, or none if there's no room yet.
internal fn Relay.start(edit self) -> Size? {
  if @started == @jobs { return @jobs }
  if @started == @taken + @slots.size { return none }
  @started += 1
  @started - 1
}

internal fn Relay.finish(edit self, job: Size, take result: R) {
  @slots[job % @slots.size] = result
  if job == @taken { @has_result.wake_all() }
}

// Waking a thread is slow, so the workers sleep until half of the slots are free.
internal fn Relay.next(edit self) -> R? {
  result = try @slots[@taken % @slots.size].take()
  @taken += 1
  if @started - @taken <= @slots.size / 2 { @has_room.wake_all() }
  result
}
