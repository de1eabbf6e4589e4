// Runs numbered jobs on all cores. One of them takes the results in order, and runs a job itself
// whenever the next result isn't ready.
//
// `cores.fold` does much the same, but here one function takes all the results, so it can do so
// inside a save. And nothing need be allocated for a job: each core keeps its buffers, and a job's
// result is written over one that has been used.
import cores
import tasks { Notify }

// The jobs from `taken` up to `started` have a slot each, which is empty until they're done.
pub port type Relay<R: Owned> {
  slots: List<R?>,
  spares: List<R>,
  jobs: Size = 0,
  started: Size = 0,
  taken: Size = 0,
  has_room: Notify,
  has_result: Notify,
}

// The work was stopped, because another part of it failed. That failure is the one reported.
pub data Stopped {}

// Keeps at most `ahead` results that haven't been taken. They start as copies of `blank`.
pub fn new<R: Copy + Owned>(ahead: Size, blank: R) -> Relay<R> {
  require ahead > 0

  Relay {
    slots: List.filled(ahead, none),
    spares: List.filled(ahead + 1, blank),
    has_room: Notify(),
    has_result: Notify(),
  }
}

// Returns what `consume` does on one core, and calls `produce` on the others. They have to call
// `each_result` and `each_job`, with the same work. After a success, the relay can be run again.
pub fn run<R: Owned, T: Copy + Owned, E: Copy>(
  relay: port Relay<R>,
  jobs: Size,
  produce: concurrent fn() fails E,
  consume: concurrent fn() -> T fails E,
) -> T {
  relay.begin(jobs)
  threads = min(cores.count(), max(jobs, 1))
  with Answer<T> = Kept<T> { value: none } {
    cores.each(threads, core => if core == 0 { Answer<T>.put(consume()) } else { produce() })
    Answer<T>.collect() else panic("`consume` has returned")
  }
}

port Answer<T: Owned> {
  put(take value: T)
  collect() -> T?
}

locked type Kept<T: Owned> { value: T? }

Kept<T: Owned> is Answer<T> {
  fn put(edit self, take value: T) { @value = value }

  fn collect(edit self) -> T? { @value.take() }
}

pub fn each_job<R: Owned, E>(relay: port Relay<R>, work: fn(Size, edit R) fails E) {
  while take relay.room_signal().wait_for_item(() => relay.next_job()) is :ok(:work(job, spare)) {
    do_job(relay, job, spare, work)
  }
}

pub fn each_result<R: Owned, E>(
  relay: port Relay<R>,
  work: fn(Size, edit R) fails E | Stopped,
  use: fn(edit R) fails E | Stopped,
) {
  loop {
    match take relay.result_signal().wait_for_item(() => relay.next_turn()) {
      :ok(:use(ready)) => {
        var used = ready
        use(edit used)
        relay.give_back(used)
      }
      :ok(:work(job, spare)) => do_job(relay, job, spare, work)
      :ok(:stop) => return
      :not_yet | :done => fail Stopped {}
    }
  }
}

fn do_job<R: Owned, E>(
  relay: port Relay<R>,
  job: Size,
  take spare: R,
  work: fn(Size, edit R) fails E,
) {
  work(job, edit spare)
  relay.finish(job, spare)
}

// What a core is to do next. Where there's none, it has to wait.
pub type Turn<R> = use(R) | work(Size, R) | stop

internal fn Relay.begin(edit self, jobs: Size) { (@jobs, @started, @taken) = (jobs, 0, 0) }

internal fn Relay.room_signal(self) -> Notify { @has_room }

internal fn Relay.result_signal(self) -> Notify { @has_result }

internal fn Relay.next_job(edit self) -> Turn<R>? {
  if @started == @jobs { return :stop }
  if @started == @taken + @slots.size { return none }
  @started += 1
  :work(@started - 1, @spares.pop() else panic("there's one for each slot, and one to be in use"))
}

internal fn Relay.finish(edit self, job: Size, take made: R) {
  @slots[job % @slots.size] = made
  if job == @taken { @has_result.wake_all() }
}

// Waking a thread is slow, so the other cores sleep until half of the slots are free.
internal fn Relay.next_turn(edit self) -> Turn<R>? {
  if @taken == @jobs { return :stop }
  if take @slots[@taken % @slots.size].take() is some(ready) {
    @taken += 1
    if @started - @taken <= @slots.size / 2 { @has_room.wake_all() }
    return :use(ready)
  }

  if @started < @jobs { @next_job() } else { none }
}

internal fn Relay.give_back(edit self, take used: R) { @spares.push(used) }
