// How a reply names the reports that its figures lack. There may be tens of millions of those,
// which is too many to copy a code for each, so the whole reply shares one copy of each code.
import json { Json }
import ./terms { Code }

// Making a Frozen is slow, so each is made once for a series, and not for each year.
pub type SharedCodes { by_code: Map<Code, Frozen<Code>> }
  claim every code, shared in @by_code { shared.value == code }

pub fn SharedCodes.of(registered: [Code]) -> SharedCodes {
  SharedCodes { by_code: Map.of(registered, code => (code, Frozen.of(code))) }
}

// One year's map, whose codes can be picked by position.
pub type SharedMap { codes: List<Frozen<Code>> }

pub spec fn SharedMap.districts(self) -> [Code] { @codes.map(code => code.value) }

pub fn SharedCodes.share(self, map: [Code]) -> SharedMap {
  claim result.districts() == map

  SharedMap {
    codes: map.map(code => @by_code.get(code) else panic("each district on a map is registered")),
  }
}

// The districts whose reports a figure lacks. In JSON, it's a list of their codes.
pub type Missing = distinct List<Frozen<Code>>
pub Missing is Json

pub spec fn Missing.names(self, code: Code) -> Bool {
  any shared in @value { shared.value == code }
}

pub fn SharedMap.pick(self, positions: [Size]) -> Missing {
  claim every code: Code {
    result.names(code) == any at in positions { @districts().get(at) == code }
  }

  Missing(positions.map(at => @codes[at]))
}
