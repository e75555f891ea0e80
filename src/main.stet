// crosswalk --listen HOST:PORT --history FILE
//
// A UDP server that translates health facility and district codes between dates.

import cli
import io
import net
import serving
import tasks
import ./history { History }
import ./load
import ./protocol
import ./reports { Reports, Store }
import ./requests
import ./tokens { Tokens }

// Nothing else sends a datagram.
claim never uses Udp.reply except [handle_datagram]
claim never uses Udp.reply_all
claim never uses Udp.send
claim never uses Udp.write

// Nothing else reaches the stored reports.
claim never uses Reports except [protocol.handle]

data Options is cli.Cli {
  listen: net.Address,  // where requests arrive
  history: cli.File,    // the CSV file of changes
}

data Datagram { sender: net.Peer, bytes: List<u8> }

fn next_datagram(socket: net.Socket) -> tasks.Next<Datagram> {
  var bytes = List<u8>()
  match Udp.receive(socket, edit bytes, requests.max_datagram_size) {
    :ok(_, sender) => :ok(Datagram { sender, bytes })
    :refused | :timed_out => :not_yet
    :closed | :canceled | :malformed => :done
  }
}

fn handle_datagram(socket: net.Socket, history: History, tokens: Tokens, datagram: Datagram) {
  // A datagram gets at most one reply, which goes to its sender, and is what the token check
  // allowed for that sender's address.
  claim Udp.reply.calls.size <= 1
  claim before Udp.reply(_, to, bytes) {
    to == datagram.sender and any protocol.handle(_, _, address, _, request) returned allowed {
      to.endpoint()?.address == address
        and request == datagram.bytes
        and allowed is some(text)
        and text.bytes == bytes
    }
  }

  sender = datagram.sender.endpoint() else panic("a UDP sender has an address")
  reply = protocol.handle(history, tokens, sender.address, Clock.now(), datagram.bytes) else return

  // A client has to ask again if a reply is lost, so it will if this one can't be sent.
  _ = Udp.reply(socket, datagram.sender, reply)
}

// Returns true if it was canceled, and false if the socket failed.
fn serve(socket: net.Socket, history: History) -> Bool {
  tokens = Tokens()
  with Reports = Store() {
    tasks.workers<Datagram>(
      limits: tasks.request_limits,
      () => next_datagram(socket),
      datagram => handle_datagram(socket, history, tokens, datagram),
    )
  }

  tasks.is_canceled()
}

fn main() -> u8 {
  options = cli.read<Options>("crosswalk") catch e { return cli.report(e) }
  history = load.from_csv(io.read_text(options.history.path())) catch e {
    return io.report(2, "crosswalk: can't use the history: {e}")
  }

  _serving = serving.begin()
  socket = net.listen_udp(options.listen.host, options.listen.port) catch e {
    return io.report(1, "crosswalk: {e}")
  }

  port = net.LocalPort.of_socket(socket) else panic("a socket that's listening has a port")
  Console.line("listening on {options.listen.line_with_port(port)}")
  was_told_to_stop =
    tasks.cancel_when(() => serve(socket, history), () => { _ = Signal.wait_for_term() })
  if was_told_to_stop { 0 } else { io.report(1, "crosswalk: the socket failed") }
}
