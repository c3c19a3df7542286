// These tests put an earlier copy of its data back under the real server.
import io
import random
import server/scenarios { send_sigterm, start, start_build }
import ../census { Entry }
import ../samples { place, trail }
import ./helpers { with_winter }

with scenarios

type Backup = List<(Text, List<u8>)>

fn data_files() -> List<Text> { io.list_names("data").map(name => "data/{name}") }

// This and `restore` leave the server stopped.
fn back_up() -> Backup {
  send_sigterm()
  data_files().map(path => (path, scenarios.read_file_bytes(path) else panic("it was listed")))
}

fn restore(backup: Backup) {
  send_sigterm()
  for path in data_files() { scenarios.remove_file(path) }
  for (path, contents) in backup { scenarios.write_file(path, contents) }
}

test "a consent to a revision that a restore has undone is out of date" {
  with_winter(winter => {
    (norway, sweden) = (winter.norway.coordinator, winter.sweden.coordinator)
    _ = winter.verified_at_latitude(60.0, trail(4))
    marks =
      [60.0, 65.0].map(latitude => winter.file_at(:norway, place(latitude, 11.0), :scent_mark))
    backup = back_up()
    start([])
    _ = winter.review(winter.norway.officer, marks[0], "verified")
    undone = winter.revision()
    expect winter.total() == 1

    restore(backup)
    start([])
    _ = winter.review(winter.norway.officer, marks[1], "verified")
    current = winter.revision()
    expect winter.total() == 0 and winter.consent(sweden, current).status() == 200
    refused = winter.consent(norway, undone)
    expect refused.status() == 409 and refused.text_at("error") == "out_of_date"
    expect winter.census().json_at("is_final") == "false"

    start([])
    expect winter.consent(norway, current).json_at("is_closed") == "true"
  })
}

test "a revision stands for one census, through any restores, restarts and upgrades" (seed: u32) {
  set_time_limit(5m)
  with_winter(winter => {
    ids = [0, 100, 200, 300].map(km => winter.file(:norway, km, :scent_mark))
    var rng = random.new(Int(seed)), backups: List<Backup> = [back_up()], build = 0
    var censuses = Map<Int, List<Entry>>()
    start_build(build, [])
    for _ in 0..30 {
      match rng.below(6) {
        0 => {
          before = winter.revision()
          backups.push(back_up())
          start_build(build, [])
          expect winter.revision() == before
        }
        1 | 2 => {
          restore(backups[rng.below(backups.size)])
          build = rng.below(2)
          start_build(build, [])
        }
        else => {
          decision = ["verified", "rejected"][rng.below(2)]
          expect winter.review(winter.norway.officer, ids[rng.below(4)], decision).status() == 200
        }
      }

      (revision, groups) = (winter.revision(), winter.groups())
      expect 0 <= revision < 1 << 53
      expect censuses.get_or_insert(revision, groups) == groups
    }
  })
}

test "a start that can't save anything refuses to serve, and loses nothing" {
  admin_settings = each("", "ADMIN_NAME= ADMIN_PASSWORD=")
  with_winter(winter => {
    _ = winter.pack(:norway, 0)
    send_sigterm()
    scenarios.set_disk_fault(:full)
    expect scenarios.run_command(admin_settings).exit_code == 1

    scenarios.set_disk_fault(:ok)
    start([])
    expect winter.total() == 1
  })
}
