// switch --listen HOST:PORT --config FILE [--data FOLDER]
//
// A switch for weather bulletins, which speaks the socket procedure of WMO-No. 386.

import cli
import net
import semaphore
import tasks
import server/listener
import server/wal
import ./configuration { Configuration }
import ./delivering
import ./exchange { Exchange, Shared }
import ./receiving { Turn }
import ./records { Saved }
import ./restoring
import ./saving
import ./sweeping { Drops }
import ./writing { Writes }

const listening = tasks.Notify.new()

// The exit code is 2 for a bad option or configuration, and 1 for any other failure.
fn main() -> u8 {
  options = cli.read<configuration.Options>("switch")
  config = configuration.load()
  with Drops = sweeping.DropLog.new() {
    if options.data is some(folder) { return serve_and_save(options.listen, config, folder) }

    empty = Exchange.new(config.peers, config.outbox_bytes, config.repeat_window)
    with Shared = empty { serve(options.listen, config, first_lines: []) }
    0
  }
}

fn serve_and_save(address: net.Address, config: Configuration, folder: cli.File) -> u8 {
  var saved = Saved.empty(config.repeat_window)
  (log, status) = saving.open(folder, edit saved) else return 1
  (restored, first_lines) = restoring.restore(saved, config)
  with Log = saving.LogFilter {},
      Shared = restored,
      wal.Wal = take log,
      saving.Health = take status {
    is_saved = with_background(() => {
      with_background(() => serve(address, config, first_lines), saving.keep_saving)
      saving.finish()
    }, saving.run_log)

    if is_saved { 0 } else { 1 }
  }
}

fn serve(address: net.Address, config: Configuration, first_lines: [LogLine]) {
  with Turn = semaphore.Semaphore.new(1), Writes = writing.Stages.new() {
    with_background(
      () => {
        serve_senders(address, config, first_lines)
        delivering.finish()
      },
      () => delivering.serve_peers(config.peers),
    )
  }
}

// Runs `background` from when the switch is listening until `work` ends. So a start that fails
// sends nothing and saves nothing.
fn with_background<R: Owned>(work: fn() -> R, background: concurrent fn()) -> R {
  listening.watch(watch => tasks.cancel_when(work, () => if watch.wait() is :woke { background() }))
}

fn serve_senders(address: net.Address, config: Configuration, first_lines: [LogLine]) {
  has_listened = listener.serve(
    address.host,
    address.port,
    receiving.options,
    port => {
      for line in first_lines { Log.line(line) }
      Console.line("listening on {address.line_with_port(port)}")
      listening.wake_all()
    },
    connection => receiving.handle_connection(edit connection, config),
    (_, _) => {},  // The procedure has no message for the end of a connection.
  )
  if not has_listened { tasks.quit(1) }
}
