// The logs on the fire, and how strongly it burns.
import ./ticks { ticks_per_second }

// In the order of how many logs are burning. The embers never go out.
pub table Strength | percent: Int {
  embers           | 40
  low              | 70
  usual            | 100
  roaring          | 130
}

const log_ticks = 90 * ticks_per_second

// The ticks for which a log will still burn.
type Log = Int where 0 <= it <= log_ticks

// Every log that has been on the fire tonight, including those that have burned out.
pub type Fire { pub readonly logs: List<Log> }
  claim @logs.count(left => left > 0) <= 3

pub fn Fire.new() -> Fire {
  claim result.logs == [600, 900]

  Fire { logs: [60 * ticks_per_second, log_ticks] }
}

pub fn Fire.strength(self) -> Strength {
  claim result.percent == 40 + 30 * @logs.count(left => left > 0)

  Strength.all[@logs.count(left => left > 0)]
}

// Returns none over embers.
pub fn Fire.ticks_until_weaker(self) -> Size? { try @logs.filter(left => left > 0).min() }

// Returns false if there's no room for another log.
pub fn Fire.add_log(edit self) -> Bool {
  claim result == old (@logs.count(left => left > 0) < 3)
  claim @logs == if result { old @logs + [900] } else { old @logs }

  if @strength() is :roaring { return false }
  @logs.push(log_ticks)
  true
}

// No log has come or gone, and each that was burning has a tick less to burn.
pub spec fn Fire.has_burned_once_since(self, before: Fire) -> Bool {
  @logs.size == before.logs.size and every i, left in before.logs {
    @logs[i] == if left > 0 { left - 1 } else { 0 }
  }
}

pub fn Fire.tick(edit self) {
  claim @has_burned_once_since(old self)
  claim @strength().percent <= (old self).strength().percent

  for edit left in @logs {
    if left > 0 { left -= 1 }
  }
}
