// One copy of each district's code, for a whole series. Its figures may name tens of millions of
// missing reports, which is too many to copy. Making a Frozen is slow, so that's only done once.
import ./terms { Code }

pub type SharedCodes { by_code: Frozen<Map<Code, Frozen<Code>>> }
  claim every code, shared in @by_code.value { shared == Frozen.of(code) }

pub fn SharedCodes.of(codes: [Code]) -> SharedCodes {
  SharedCodes { by_code: Frozen.of(Map.of(codes, code => (code, Frozen.of(code)))) }
}

pub fn SharedCodes.get(self, code: Code) -> Frozen<Code> {
  claim result == Frozen.of(code)

  @by_code.value.get(code) else Frozen.of(code)
}
