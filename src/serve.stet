// Receives datagrams, and answers each request once what it changed is on disk.
import error
import net
import tasks
import server/rules
import server/store
import ./commands
import ./protocol
import ./questions
import ./refusal { Refusal }
import ./state { database }
import ./tables { Tables }

// Beyond this, datagrams wait in the system's buffer or are dropped, and meters send them again.
const max_requests_at_once = 64

data Datagram { sender: net.Peer, bytes: List<u8> }

// Runs until it's canceled or the socket fails.
pub fn run(socket: net.Socket, tables: Tables) {
  tasks.workers<Datagram>(
    max_tasks: max_requests_at_once,
    limits: tasks.request_limits,
    () => receive(socket),
    datagram => handle(socket, tables, datagram),
  )
}

fn receive(socket: net.Socket) -> tasks.Next<Datagram> {
  var bytes = List<u8>()
  match Udp.receive(socket, edit bytes, protocol.max_request_size) {
    :ok(_, sender) => :ok(Datagram { sender, bytes })
    :refused | :timed_out => :not_yet
    :closed | :canceled | :malformed => :done
  }
}

fn handle(socket: net.Socket, tables: Tables, datagram: Datagram) {
  words = protocol.request_words(datagram.bytes) else return
  answer = carry_out(tables, words) catch e {
    match e {
      Refusal(reason) => "ERR {refusal.words_for(reason)}"
      error.Error(failure) => {
        Log.line("can't carry out a request: {failure}")
        "RETRY"
      }
    }
  }

  // If the reply is lost, the meter asks again.
  _ = Udp.reply(socket, datagram.sender, protocol.reply(words, answer))
}

fn carry_out(tables: Tables, words: [Str]) -> Text {
  match protocol.parse(words) {
    :change(change) => database.change(
      rules.no_caller(),
      (state, tx) => commands.run(edit state, tables, change, tx.now),
    )
    :question(question) => {
      // STOCK may read every board, and other requests are served meanwhile.
      now = Clock.now()
      store.read_state(database.state(), state => questions.answer(state, tables, question, now))
    }
  }
}
