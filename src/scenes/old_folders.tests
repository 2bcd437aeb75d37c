// Folders that were written before reports had counts.
import server/scenarios
import ./rig { connect, numbers_in, two_found, with_server }

with scenarios

test "a folder from before there were counts still opens, and its reports count" {
  with_server(data: [("data/state.1", two_found)], () => {
    expect numbers_in(connect("ann").check_in("1 51.51 -0.12")) == [1]
    expect numbers_in(connect("bob").check_in("1 51.51 -0.12")) == [2, 1]
    ann = connect("ann")
    expect ann.send("LOOK 2") == "INFO 2 51.503 -0.12 STANDING 0 FOUND 1\n"
    expect ann.send("LOOK 3") == "INFO 3 51.51 -0.12 DESTROYED 1 FOUND 1\n"
  })
}
