// Handles one connection: it reads each line, parses it, and sends the reply.
import net
import shared_state
import tasks
import server/listener
import ./commands
import ./plant { Plant, Shared }
import ./protocol { Request }
import ./queries

const max_line_size = 256

const base_options: listener.Options = listener.Options {
  shutdown_timeout: 4s,
  idle_timeout: 10m,  // A trial ends with its connection, so leave a scheduler time to think.
  files_per_connection: 0,
  // A line takes about 6 MB when all of its reports name different orders. The listener gives
  // callers half of the memory, and the runtime stops tasks at three quarters. So from 48 MB up,
  // there's room for the shared line and a run beside every caller's trial.
  memory_per_connection: 6 << 20,
  evict_when_full: :never,  // A caller keeps its place even before its first request.
  limits: tasks.Limits { cpu: :per_slice(10s), memory: 16 << 20 },
}

// The number of callers has to be exact. Unless it's given one, a full listener still lets in a few
// more from new addresses. No memory is set aside for those, so their trials could get a caller
// dropped that the server had already taken.
pub fn options() -> listener.Options {
  listener.Options { ..base_options, max_connections: base_options.effective_max_connections() }
}

pub fn handle_connection(edit connection: listener.Connection) {
  var trial: Plant? = none
  loop {
    connection.mark_idle()  // A shutdown doesn't wait for a connection that is between requests.
    text = connection.read_line(max_line_size)
    request = protocol.parse(text) catch error {
      match error {
        // This closes the connection, since the caller may be speaking some other protocol.
        :unknown_command => return connection.send("ERR unknown_command\n")
        :bad_arguments(usage) => connection.send("ERR usage {usage}\n")
      }

      continue
    }

    reply = respond(edit trial, request) catch refusal { refusal.reply() }
    connection.send(reply)
  }
}

// While there's a trial, requests go to it and not to the shared plant.
fn respond(edit trial: Plant?, request: Request) -> Text {
  // Neither a trial nor a query changes the shared plant, and a command does so in one piece.
  claim shared_state.change.calls.size
    == if request is :change(_) and old trial is none { 1 } else { 0 }

  // Only TRIAL and LIVE switch between the two, and a query leaves a trial as it was.
  claim match request {
    :trial => trial is some(own) and own.is_trial
    :live => trial is none
    :change(_) => (trial is none) == (old trial is none)
    :read(_) => identical(trial, old trial)
  }

  match request {
    :trial => {
      trial = shared_state.read(Shared, live => live.for_trial())
      "OK\n"
    }
    :live => {
      trial = none
      "OK\n"
    }
    :change(command) => {
      if edit trial is some(own) { return commands.carry_out(edit own, command) }
      shared_state.change(Shared, (live, _) => commands.carry_out(edit live, command))
    }
    :read(query) => {
      if trial is some(own) { return queries.answer(own, query) }
      shared_state.read(Shared, live => queries.answer(live, query))
    }
  }
}

// The listener calls this whenever a connection ends, unless handle_connection returned normally.
pub fn send_goodbye(socket: net.Conn, reason: listener.EndReason) {
  match reason {
    :full => _ = Net.write(socket, "ERR server_full\n")
    :too_long => _ = Net.write(socket, "ERR line_too_long\n")
    :draining | :idle | :stopped(_) | :closed | :aborted => {}
  }
}
