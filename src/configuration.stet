// Reads the operator's file. README.md describes it.
import addr
import cli
import json { Json }
import net
import settings
import system
import time
import ./bulletins { Heading }
import ./outboxes { Capacity, StaleLimit }
import ./patterns { Pattern, Selection }
import ./repeats { Window, has_no_duplicates }

const this_machine: List<addr.Net> = addr.parse_nets("127.0.0.0/8, ::1/128") catch _ {
  panic("these are networks")
}

pub data Options is cli.Cli {
  listen: net.Address,  // where senders connect
  config: cli.File,     // the JSON file that lists the peers and their heading patterns
  data: cli.File?,      // the folder that keeps the backlog and the repeats through a restart
}

pub data Peer { name: Text, address: settings.Peer, selection: Selection, stale_limit: StaleLimit? }

pub type Configuration {
  pub readonly senders: List<addr.Net>,
  pub readonly peers: List<Peer>,
  pub readonly outbox_bytes: Capacity,
  pub readonly repeat_window: Window,
}
  claim has_distinct_names(@peers)

pub spec fn has_distinct_names(peers: [Peer]) -> Bool {
  every j in 0..peers.size {
    every i in 0..j { peers[i].name != peers[j].name }
  }
}

data PeerEntry {
  name: Text,
  address: system.Setting,
  headings: List<Pattern>,
  except: List<Pattern> = [],
  stale_seconds: time.Seconds?,
}

PeerEntry is Json { null_is_none = false }

fn PeerEntry.peer(self) -> Peer {
  claim if succeeds { result.name == @name }

  address = settings.parse_peer(@address)
    else fail settings.invalid("peers", "the address of {@name} must be HOST:PORT")
  stale_limit = @stale_seconds.map(
    seconds => StaleLimit.of(seconds) else fail settings.invalid(
      "peers",
      "the stale_seconds of {@name} must be from 1 second to 27 days",
    )
  )
  selection = Selection { headings: @headings, exceptions: @except }
  Peer { name: @name, address, selection, stale_limit }
}

data File is Json {
  senders: List<addr.Net> = this_machine,
  peers: List<PeerEntry>,
  outbox_bytes: Capacity = 32 << 20,
  remember_seconds: time.Seconds = 24h,
}

pub fn load() -> Configuration {
  settings.load(() => {
    file = settings.read_json<File>(cli.given<Options>().config.path())
    if file.peers.is_empty() {
      fail settings.invalid("peers", "there has to be at least one")
    }

    var peers = List<Peer>()
    for entry in file.peers {
      if peers.any(peer => peer.name == entry.name) {
        fail settings.invalid("peers", "two are named {entry.name}")
      }

      peers.push(entry.peer())
    }

    repeat_window = Window.of(file.remember_seconds)
      else fail settings.invalid("remember_seconds", "must be from 1 second to 27 days")
    Configuration { senders: file.senders, peers, outbox_bytes: file.outbox_bytes, repeat_window }
  })
}

// The names of the peers that ask for bulletins with this heading.
pub fn Configuration.recipients(self, heading: Heading) -> List<Text> {
  claim has_no_duplicates(result)
  claim every name: Text {
    result.has(name)
      == any peer in @peers { peer.name == name and peer.selection.includes(heading) }
  }

  @peers.filter(peer => peer.selection.includes(heading)).map(peer => peer.name)
}

// The procedure has no sign-in, so a sender is known only by its address.
pub fn Configuration.admits(self, sender: addr.Addr) -> Bool {
  @senders.any(network => network.contains(sender))
}
