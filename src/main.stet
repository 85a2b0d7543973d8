// A server that counts crashes, and asks only for the parts of their dumps that it lacks.
// PROTOCOL.md describes the protocol.
import cli
import net
import system
import tasks
import server/config
import server/listener
import server/saved_state
import server/saved_state_disk
import ./archive { Archive, Policy }
import ./browsing
import ./collection { Allowance, Collection }
import ./counts { Counts }
import ./dump_files { DumpFiles }
import ./reporting
import ./state { database }
import ./talk
import ./tidying

// **Checked sections.** A sample is finished only by recording a piece that has been checked.
claim never uses Collection.finish except [Archive.finish]
claim never uses Archive.finish except [Archive.record]
claim never uses Archive.record except [reporting.save_piece]
claim never uses reporting.save_piece except [reporting.receive_piece]

// **The first complete sample.** Nothing but a developer's DELETE calls what can take it.
claim never uses Collection.delete except [Archive.delete]
claim never uses Archive.delete except [browsing.delete_sample]

// **Stale crashes.** A place is promised only by the change that looks at the crash's mark.
claim never uses Collection.promise except [Archive.offer]
claim never uses Archive.offer except [reporting.decide]

// **Only developers.** Their requests are answered only on a connection that has signed in.
claim before talk.respond_to_developer inside talk.handle_connection { browsing.sign_in returned _ }

// Nothing else opens a dump to read it, or makes a developer's change.
claim never uses DumpFiles.download except [talk.respond_to_developer]
claim never uses browsing.delete_sample except [talk.respond_to_developer]
claim never uses Archive.set_allowance except [talk.respond_to_developer]
claim never uses Counts.set_mark except [talk.respond_to_developer]

// Without signing in, a caller reaches the stored data only by a report or a piece.
claim never uses saved_state.Database.state except [talk.respond_to_developer, tidying.tidy_up]

claim never uses saved_state.Database.change except [
  talk.respond_to_developer,
  reporting.report,
  reporting.save_piece,
  tidying.tidy_up,
]

// **Files.** Only the function that first looks for a sample in the records removes its file.
claim never uses DumpFiles.remove except [tidying.remove_file]
claim never uses DumpFiles.write except [reporting.save_piece]

claim never uses files except [
  files.read,
  DumpFiles.open,
  DumpFiles.write,
  DumpFiles.remove,
  saved_state_disk.open_in,
  saved_state.Store,
  saved_state.Database.attend,
]

type Patience = Duration where it >= 1s
type Mebibytes = Int where 1 <= it <= 1 << 30

data Options is cli.Cli {
  listen: net.Address,               // where callers connect
  data: cli.File?,                   // the folder for counts and dumps (data by default)
  allowance: Allowance = 8,          // how many samples a new group may have
  patience: Patience = 10m,          // how long an upload keeps its place without sending a piece
  space_mib: Mebibytes = 102_400,    // the disk space for all samples
  max_dump_mib: Mebibytes = 16_384,  // the largest dump to ask for
}

fn run_listener(address: net.Address, setup: talk.Setup) {
  has_listened = listener.serve(
    address.host,
    address.port,
    talk.options,
    port => Console.line("listening on {address.line_with_port(port)}"),
    connection => talk.handle_connection(edit connection, setup),
    talk.send_goodbye,
    background: () => tidying.tidy_up(setup.files),
  )
  if not has_listened { tasks.quit(1) }
}

fn main() {
  system.private_file_modes()  // A dump holds a customer's memory.
  options = cli.read<Options>("triage")
  policy = Policy {
    allowance: options.allowance,
    patience: options.patience,
    space: options.space_mib << 20,
    max_dump: options.max_dump_mib << 20,
  }

  tokens = config.tokens_from_env("TOKENS")
  data: Path = options.data?.path() else "data"
  with saved_state.Store = saved_state_disk.open_in(database, data) {
    setup = talk.Setup { policy, tokens, files: DumpFiles.open(data) }
    database.upkeep().run(() => run_listener(options.listen, setup))
  }
}
