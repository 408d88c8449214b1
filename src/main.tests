// Creating a board, and the life of a connection. The other tests of the whole server are in
// scenes/.
import server/scenarios { checkpoint, power_loss, send_sigterm, start, wait, write_bytes }
import ./scenes/client { exchange, expect_refusals, receive, send, set_up, with_server }

with scenarios

test "a board is created once, and survives a power failure" {
  with_server(() => {
    expect send("ann", "CREATE team todo doing:2 done") == ["OK revision=0"]
    power_loss()
    start([])
    expect send("bob", "CREATE team open shut") == ["ERR exists"]
  })
}

test "a board needs 2 to 32 columns, each with its own name" {
  with_server(() => {
    columns = List.filled_by(32, i => "c{i}").join(" ")
    expect_refusals([
      ("CREATE team done", "bad"),
      ("CREATE team todo todo", "bad"),
      ("CREATE team Todo done", "bad"),
      ("CREATE team todo:-1 done", "bad"),
      ("CREATE team todo: done", "bad"),
      ("CREATE team todo  done", "bad"),
      ("CREATE team {columns} done", "quota"),
    ])
    expect send("ann", "CREATE team {columns}") == ["OK revision=0"]
  })
}

test "a line that isn't a command closes the connection, and the lines after it aren't run" {
  line = each("HELLO", "")
  with_server(() => {
    reply = write_bytes("stranger", "{line}\nCREATE team todo done\n", 1s)
    expect reply.bytes() == "ERR unknown\n"
    expect reply.is_closed()
    expect send("ann", "CREATE team todo done") == ["OK revision=0"]
  })
}

test "a client is told why the server hangs up" {
  with_server(() => {
    expect send("long", "CREATE {"x".repeat(5_000)}") == ["BYE too_long"]

    expect send("quiet", "CREATE a todo done") == ["OK revision=0"]
    wait(11m)
    expect receive("quiet") == ["BYE idle"]

    expect send("ann", "CREATE b todo done") == ["OK revision=0"]
    since = checkpoint()
    send_sigterm()
    expect since.exit_codes() == [0]
    expect receive("ann") == ["BYE stopping"]
  })
}

// Returns a valid request of this many bytes. A number may begin with any number of zeros.
fn padded_request(size: Int) -> Text { "LIMIT t todo ".pad_end(size - 1, '0') + "5" }

test "a line may have 4,096 bytes and no more, whether or not its sender is watching" {
  (ending, is_watching) = (each("\n", "\r\n"), each(false, true))
  with_server(() => {
    set_up(["CREATE t todo done"])
    if is_watching { _ = send("ann", "WATCH t") }
    expect exchange("ann", padded_request(4_096) + ending).last() == "OK revision=1"

    reply = write_bytes("ann", padded_request(4_097) + ending, 5s)
    expect reply.bytes() == "BYE too_long\n" and reply.is_closed()
    expect send("bob", "WATCH t")[..2] == ["VIEW revision=1 lines=2", "COLUMN todo 5"]
  })
}

test "a connection may be silent for 10 minutes" {
  with_server(() => {
    expect send("quiet", "CREATE t todo done") == ["OK revision=0"]
    wait(9m + 45s)
    expect receive("quiet") == []
    wait(15s)
    expect receive("quiet") == ["BYE idle"]
  })
}

test "a line has 30 seconds to arrive, whether or not its sender is watching" {
  is_watching = each(false, true)
  with_server(() => {
    set_up(["CREATE t todo done"])
    if is_watching { _ = send("ann", "WATCH t") }
    expect exchange("ann", "ADD t todo - Pl") == []
    wait(15s)
    expect receive("ann") == []
    wait(10s)
    expect receive("ann") == ["BYE idle"]
    expect send("bob", "WATCH t")[0] == "VIEW revision=0 lines=2"
  })
}

test "a viewer's line that isn't a command closes the connection too" {
  with_server(() => {
    set_up(["CREATE t todo done"])
    _ = send("ann", "WATCH t")
    reply = write_bytes("ann", "HELLO\nADD t todo - a\n", 1s)
    expect reply.bytes() == "ERR unknown\n" and reply.is_closed()
    expect send("bob", "WATCH t").last() == "OK revision=0"
  })
}

test "a connection that begins as HTTP is closed with no reply, and nothing on it is run" {
  with_server(() => {
    reply = write_bytes("browser", "GET / HTTP/1.1\nHost: x\n\nCREATE h todo done\n", 1s)
    expect reply.bytes() == "" and reply.is_closed()
    expect_refusals([("WATCH h", "no_board")])
    expect send("stranger", "GET /") == ["ERR unknown"]
  })
}

test "the largest number in a request is 2^56" {
  with_server(() => {
    set_up(["CREATE t todo doing done"])
    expect send("ann", "LIMIT t doing 72057594037927936") == ["OK revision=1"]
    expect send("bob", "WATCH t").has("COLUMN doing 72057594037927936")
    expect_refusals([
      ("LIMIT t doing 72057594037927937", "bad"),
      ("REMOVE t 72057594037927936", "no_card"),
      ("REMOVE t 72057594037927937", "bad"),
    ])
  })
}
