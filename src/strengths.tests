// Short ways to write a strength, for the tests of each kind of node.
import ./protocol { Strength }

pub fn untrusted(capacity: Size) -> Strength { Strength { is_trusted: false, capacity } }
pub fn trusted(capacity: Size) -> Strength { Strength { is_trusted: true, capacity } }
