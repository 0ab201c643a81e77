// The park as it's saved in the browser. Every change to it is made here.
import storage
import ./clock
import ./rules/entries { Minute }
import ./rules/example
import ./rules/park { Park }

var opened_at = clock.minute_of(Clock.now())

// Until something is saved, each visit gets a new example that leads up to the present.
live store = storage.slot("park", example_at(@opened_at), area: :unsent)

pub live park = @store.value

fn example_at(now: Minute) -> Park { example.example_park(now, now - clock.on_wall(now) % 1440) }
