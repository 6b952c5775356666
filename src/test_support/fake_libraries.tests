// Stand-ins for the rules library, which crash in ways that a test can survive.
import ../lost_core { LostCore, NoRule, Rules }
import ../model
import ../units { Length, Millimetres }

// A real crash of the library would end the test. So this panics in its place, as the call would,
// and leaves everything else to the library.
pub data PanicsOnOddCodes {}

pub PanicsOnOddCodes is LostCore {
  forward load, checksum

  fn place(self, rules: Rules, rocks: [Text], shortfall: Length) -> List<Millimetres> fails NoRule {
    odd = rocks.find_where(code => model.Rock.all.any(rock => rock.is_odd and rock.code == code))
    gaps = rules.place(rocks[..odd else rocks.size], shortfall)
    if odd is not none { panic("the library crashed") }
    gaps
  }
}

// Says whether the library's process is killed during this call, as when memory runs low.
pub port Killer {
  strikes() -> Bool
}

// Calls are counted from 0, which is the one that asks for the rules' first checksum.
pub shared type StrikesOnce { pub at_call: Int, pub calls: Int = 0 }

pub StrikesOnce is Killer {
  fn strikes(edit self) -> Bool {
    @calls += 1
    @calls - 1 == @at_call
  }
}

// The real library, in a process that's killed whenever the Killer strikes.
pub data Killable {}

pub Killable is LostCore {
  forward load

  fn checksum(self, rules: Rules) -> u32 {
    if Killer.strikes() { panic("the library was killed") }
    rules.checksum()
  }

  fn place(self, rules: Rules, rocks: [Text], shortfall: Length) -> List<Millimetres> fails NoRule {
    if Killer.strikes() { panic("the library was killed") }
    rules.place(rocks, shortfall)
  }
}
