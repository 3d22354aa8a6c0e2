// Shares the server's connections out among the brokers, so that one can't keep the others out.
import net
import tasks

// A broker that has its share open has to be refused within a second.
const longest_wait = 750ms

pub port Places {
  // Returns none if the broker already has its share.
  occupy(broker: Str, socket: net.ConnId) -> Place?
    claim if result is some(place) { place.broker == broker }

  give_back(broker: Str, number: Int)

  // Whether any of the broker's connections has more to read. A close counts as that, and can't be
  // told from lines until they've been read.
  may_have_closed_one(broker: Str) -> Bool
}

// A connection holds one of these while it's logged in, and drops it however it ends. A cleanup can
// run twice, so it goes by the place's own number, and not by a count.
pub unique type Place { pub readonly broker: Text, number: Int }
  cleanup Places.give_back(broker, number)

pub shared type Holdings {
  share: Size,
  holders: Map<Text, Map<Int, net.ConnId>> = Map(),  // by broker, and then by the place's number
  next_number: Int = 0,
}
  // No broker ever has more than its share.
  claim every broker: Text { @count(broker) <= @share }
  // No number is given out twice.
  claim every broker: Text {
    every number: Int { not @holds(broker, number) or number < @next_number }
  }
  claim every method { @share == old @share }

spec fn Holdings.count(self, broker: Text) -> Int { @holders.get(broker)?.size else 0 }

spec fn Holdings.holds(self, broker: Text, number: Int) -> Bool {
  @holders.get(broker) is some(sockets) and sockets.has(number)
}

pub fn new(share: Size) -> Holdings {
  claim result.share == share and every broker: Text { result.count(broker) == 0 }

  Holdings { share }
}

// Returns none if the broker has its share. A broker may close a connection and open another at
// once, so this first waits for the closed one's task to get to the end of its lines. It only goes
// on waiting if there may be one, since a LOGIN that waits takes up one of the server's
// connections.
pub fn find(broker: Str, socket: net.ConnId) -> Place? {
  if Places.occupy(broker, socket) is some(place) { return place }
  deadline = Clock.monotonic() + longest_wait
  while tasks.sleep(5ms) is :woke {
    if Places.occupy(broker, socket) is some(place) { return place }
    if Clock.monotonic() >= deadline or not Places.may_have_closed_one(broker) { break }
  }

  none
}

pub Holdings is Places {
  fn occupy(edit self, broker: Str, socket: net.ConnId) -> Place? {
    claim (result is none) == ((old self).count(broker) == @share)
    claim if result is some(place) { @holds(broker, place.number) }
    claim every name: Text {
      @count(name)
        == (old self).count(name) + if name == broker and result is not none { 1 } else { 0 }
    }

    edit sockets = @holders.get_or_insert(broker, Map())
    if sockets.size >= @share { return none }
    number = @next_number
    @next_number += 1
    sockets[number] = socket
    Place { broker, number }
  }

  fn give_back(edit self, broker: Str, number: Int) {
    // This frees that place, and no other.
    claim every name: Text {
      every other: Int {
        @holds(name, other)
          == ((old self).holds(name, other) and (name != broker or other != number))
      }
    }

    edit sockets = @holders.get(broker) else panic("only a place that was occupied is given back")
    _ = sockets.swap_remove(number)
  }

  fn may_have_closed_one(self, broker: Str) -> Bool {
    sockets = @holders.get(broker) else return false
    sockets.any((_, socket) => not net.read_would_block(socket))
  }
}
