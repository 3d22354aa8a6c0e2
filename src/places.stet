// Shares the server's connections out among the brokers, so that one can't keep the others out.
import tasks

pub port Places {
  // Returns none if the broker already has its share.
  occupy(broker: Str) -> Place?
    claim if result is some(place) { place.broker == broker }

  give_back(broker: Str, number: Int)
}

// A connection holds one of these while it's logged in, and drops it however it ends. A cleanup can
// run twice, so it goes by the place's own number, and not by a count.
pub unique type Place { pub readonly broker: Text, number: Int }
  cleanup Places.give_back(broker, number)

pub shared type Holdings { share: Size, holders: Map<Text, Set<Int>> = Map(), next_number: Int = 0 }
  // No broker ever has more than its share.
  claim every broker: Text { @count(broker) <= @share }
  // No number is given out twice.
  claim every broker: Text {
    every number: Int { not @holds(broker, number) or number < @next_number }
  }
  claim every method { @share == old @share }

spec fn Holdings.count(self, broker: Text) -> Int { @holders.get(broker)?.size else 0 }

spec fn Holdings.holds(self, broker: Text, number: Int) -> Bool {
  @holders.get(broker) is some(numbers) and numbers.has(number)
}

pub fn new(share: Size) -> Holdings {
  claim result.share == share and every broker: Text { result.count(broker) == 0 }

  Holdings { share }
}

// Returns none if the broker has its share. A broker may close a connection and open another at
// once, so this first gives the closed one's task a moment to notice.
pub fn find(broker: Str) -> Place? {
  if Places.occupy(broker) is some(place) { return place }
  _ = tasks.sleep(5ms)
  Places.occupy(broker)
}

pub Holdings is Places {
  fn occupy(edit self, broker: Str) -> Place? {
    claim (result is none) == ((old self).count(broker) == @share)
    claim if result is some(place) { @holds(broker, place.number) }
    claim every name: Text {
      @count(name)
        == (old self).count(name) + if name == broker and result is not none { 1 } else { 0 }
    }

    edit numbers = @holders.get_or_insert(broker, Set())
    if numbers.size >= @share { return none }
    number = @next_number
    @next_number += 1
    numbers.add(number)
    Place { broker, number }
  }

  fn give_back(edit self, broker: Str, number: Int) {
    // This frees that place, and no other.
    claim every name: Text {
      every other: Int {
        @holds(name, other)
          == ((old self).holds(name, other) and (name != broker or other != number))
      }
    }

    edit numbers = @holders.get(broker) else panic("only a place that was occupied is given back")
    numbers.swap_remove(number)
  }
}
