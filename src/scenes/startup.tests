// Starting the broker, and its exit codes.
import server/scenarios { run_command }
import ./rig { connect, with_long_row }

with scenarios

test "a second broker can't start on the same folder, and the first goes on" {
  with_long_row(() => {
    expect run_command("--listen 127.0.0.1:8091 --hunters hunters").exit_code == 3
    expect connect("bob").send("LOOK 11") == "INFO 11 0 0.001 STANDING 0 UNFOUND 0\n"
  })
}

test "a set size that isn't from 1 to 10 is a bad setting" {
  with_long_row(() => {
    settings = "--listen 127.0.0.1:8091 --hunters hunters --data new --nearest {each(0, 11)}"
    expect run_command(settings).exit_code == 2
    expect connect("bob").send("LOOK 11") == "INFO 11 0 0.001 STANDING 0 UNFOUND 0\n"
  })
}
