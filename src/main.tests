// Starting a shard. The tests of a running one are in scenes/.
import server/scenarios { start_command, wait }
import ./scenes/helpers { tokens }

with scenarios

test "a shard with peers doesn't start without a token to show them" {
  scenarios.run(main, autostart: false, settings: tokens(), () => {
    shard = start_command("--name here --listen 127.0.0.1:8090 --data data --peer 127.0.0.1:9001")
    expect shard.wait_for_exit(20s) == 2
  })
}

test "a data folder can't be used under another name" {
  scenarios.run(main, autostart: false, settings: tokens(), () => {
    first = start_command("--name here --listen 127.0.0.1:8090 --data data")
    wait(1s)
    first.signal(:term)
    expect first.wait_for_exit(20s) == 0
    second = start_command("--name there --listen 127.0.0.1:8090 --data data")
    expect second.wait_for_exit(20s) == 2
  })
}
