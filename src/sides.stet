// The two sides of a port call.

pub table Side | title: Str {
  owner        | "Owner"
  customer     | "Customer"
}

pub fn Side.other(self) -> Side {
  claim result != self

  if self is :owner { :customer } else { :owner }
}
