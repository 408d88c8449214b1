// A client closes its sending side partway through a line, which the built server doesn't run.
import ./helpers/server { connect, converse, ensure, start_server, stop_server }

fn send_and_close(text: Str) -> Text {
  socket = connect()
  ensure(Net.write(socket, text) is :sent, "the requests are sent")
  Net.shutdown(socket)
  var replies = List<u8>()
  while Net.read(socket, edit replies, 4_096) is :ok(_) {}
  replies.utf8_lossy()
}

fn main() {
  server = start_server()
  replies = send_and_close("CREATE p todo done\nADD p todo - a\nADD p todo - b")
  ensure(
    replies == "OK revision=0\nOK card=1 column=todo position=0 revision=1\n",
    "just the whole lines are answered: {replies}",
  )
  ensure(converse(["WATCH p"]).last() == "OK revision=1", "the last line isn't run")
  stop_server(server)
}
