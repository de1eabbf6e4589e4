locked port Numbers = Relay<Int>

data Broken { at: Int }

fn slow_square(job: Size, bad_job: Int, edit square: Int) {
  _ = tasks.sleep(job * 7 % 5 * 1ms)
  if job == bad_job { fail Broken { at: job } }
  square = job * job
}

// Squares some numbers twice, where either side may fail at one of them.
fn squares(jobs: Size, ahead: Size, bad_job: Int = -1, bad_result: Int = -1) {
  with Numbers = new(ahead, 0) {
    for _ in 0..2 {
      run(
        Numbers,
        jobs,
        () => each_job(Numbers, (job, edit made) => slow_square(job, bad_job, edit made)),
        () => {
          var taken = 0
          each_result(
            Numbers,
            (job, edit made) => slow_square(job, bad_job, edit made),
            square => {
              expect square == taken * taken
              if taken == bad_result { fail Broken { at: taken } }
              taken += 1
            },
          )

          expect taken == jobs
        },
      )
    }
  }
}

test "every result is taken once and in order, however the threads take turns" {
  (jobs, ahead) = (each(0, 1, 9), each(1, 2, 8))
  simulate(() => squares(jobs, ahead))
}

test "a failure on either side stops the other, and is the one reported" {
  at = each(0, 4, 8)
  simulate(() => {
    expect squares(9, 2, bad_job: at) fails Broken { at }
    expect squares(9, 2, bad_result: at) fails Broken { at }
  })
}
