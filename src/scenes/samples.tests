// The inputs that scenes in several files share.
import ../main { with_map }

pub const recorded = """
  file 100 src/brake.c
  file 0 src/empty.c
  file 40 src/wheel speed.c
  test 90s cold start
  ran 1-20,60-100 src/brake.c
  ran 1-5 src/wheel speed.c
  test 30s sensor fault
  ran 10,70 src/brake.c
  ran 30-40 src/wheel speed.c
  test 7200s track day
  ran 1-90 src/brake.c
  test 0.5s idle

  """

pub const changes = """
  remove 10-12,95 src/brake.c
  insert 10-14 src/brake.c
  insert 41-42 src/wheel speed.c
  remove 3 src/wheel speed.c
  insert 3 src/wheel speed.c
  create 25 src/traction.c

  """

// Gives the machine the two texts above.
pub fn with_sample(scene: fn()) { with_map(recorded, changes, scene) }

// It refreshes the map of `recorded`.
pub const rerun_listing = """
  retire track day
  file 40 src/wheel speed.c
  retire idle
  test 5s traction
  ran 5-8 src/wheel speed.c
  test 35s sensor fault
  ran 30-35 src/wheel speed.c

  """

pub const five_files = """
  version 4.1
  file 10 a.c
  file 10 b.c
  file 6 c.c
  file 4 d.c
  file 4 e.c
  test 1s quick
  ran 1-10 a.c
  ran 1-10 b.c
  ran 1-3 c.c
  test 20s mid
  ran 2-4 b.c
  ran 1-2 d.c
  test 7200s slow
  ran 1-10 b.c
  test 5s old
  ran 5 b.c
  ran 1-4 e.c
  end

  """

// Gives the machine a map of two bands and five groups, and edits that empty one band's third page.
pub fn with_few_edits(scene: fn(Text)) {
  var listing = "", carried = ""
  for file in 0..160 {
    listing.add("file 9 f{file}\n")
    carried.add("file {if file == 64 { 8 } else { 9 }} f{file}\n")
  }

  for number in 0..257 {
    head = "test 1s t{number}\n"
    listing.add(head)
    carried.add(head)
    for file in 0..160 by 32 {
      if number == 256 or number == file {
        listing.add("ran {if number == 256 { "2,4" } else { "2" }} f{file}\n")
        if file != 64 {
          carried.add("ran {if number == 256 { "2,4" } else { "2" }} f{file}\n")
        }

        if file == 64 and number == 256 { carried.add("ran 3 f64\n") }
      }
    }
  }

  with_map(listing, "remove 2 f64\n", () => scene(carried))
}

pub const first_format_map: [u8] = embed "../../example/first-format.map"
pub const second_format_map: [u8] = embed "../../example/second-format.map"

// There are few, so that generated names often match.
pub type Release = r1 | r2 | r3
