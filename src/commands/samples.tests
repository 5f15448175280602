// The tables that several of the commands' tests use.

pub const hillside: [u8] = embed "../../examples/hillside.csv"

// The same graves as a list, which has its styles in another order than the grid does.
pub const hillside_list: [u8] = embed "../../examples/hillside_list.csv"

// That list with one more find, which leaves no ordering.
pub const disturbed: [u8] = embed "../../examples/disturbed.csv"

// Each of the first three styles is in two of the same three graves.
pub const triangle = """
  grave,"bead, blue",urn,pin,axe
  A,,x,x,
  "Pit 3, north",x,,x,
  C,x,x,,
  D,,,,x

  """

// The first three styles conflict, and the urn has no part in that.
pub const small_conflict = "grave,styles\nA,bead,pin\nB,pin,axe\nC,bead,axe\nD,urn\n"

// A line of graves whose ends are joined by the comb.
pub const ring = """
  grave,styles
  A,urn,comb
  B,urn,pin
  C,pin,axe
  D,axe,bead
  "Pit 3, north",bead
  F,bead,comb

  """
