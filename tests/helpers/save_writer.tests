// Writes format 1 by hand, from its description, so that a test can put anything in a save. It
// shares no code with the package.

import crc

pub fn bits(number: F64) -> Int { Int.wrap(number.bits()) }

pub fn leaf(number: Int) -> List<Int> { [0, number] }

pub fn cut(field: Int, at: F64, yes: Int, no: Int) -> List<Int> { [1, bits(at), field, yes, no] }

pub fn category(field: Int, which: Int, yes: Int, no: Int) -> List<Int> {
  [2, which, field, yes, no]
}

pub data ForgedLeaf {
  since: Int = 0,
  votes: List<Int>,
  tallied: Int = 0,
  hash: Int = 0,
  lead: Int = 0,
}

// The defaults are empty tallies, with the fields and labels of a default Forgery.
pub data ForgedTallies {
  leaf: Int,
  since: Int = 200,
  counts: List<Int> = [0, 0],
  bins: List<(F64, F64, List<Int>)> = [],  // The low, the high and the counts of each.
  skies: List<List<Int>> = [[0, 0], [0, 0], [0, 0]],
}

fn ForgedTallies.bytes(self) -> List<u8> {
  edges = @bins.flat_map(bin => copy [bits(bin.0), bits(bin.1)][..])
  rows = @bins.flat_map(bin => bin.2) + @skies.flat_map(row => row)
  tallies = words(@counts + [Int(@bins.size)] + edges + rows)
  words([@leaf, @since, tallies.size]) + tallies
}

// The defaults are the tree that `just_split` gives, in tests/forged_saves.tests.
pub data Forgery {
  format: Int = 1,
  fields: List<(Text, List<Text>)> = [("x", []), ("sky", ["sun", "fog", "rain"])],
  labels: List<Text> = ["a", "b"],
  doubt: F64 = 1e-7,
  tie_limit: F64 = 0.05,
  check_every: Int = 200,
  bins: Int = 2,
  max_nodes: Int = 10_000,
  max_tally_bytes: Int = 32 << 20,
  examples: Int = 204,
  correct: Int = 102,
  retired: Int = 200,
  next_review: Int = 1200,
  stated_nodes: Int? = none,
  nodes: List<List<Int>> = [cut(0, 5.0, 1, 2), leaf(0), leaf(1)],
  leaves: List<ForgedLeaf> = [
    ForgedLeaf { votes: [103, 1], tallied: 4, hash: 0 },
    ForgedLeaf { votes: [0, 100] },
  ],
  weight: Int = 1,
  tallies: List<ForgedTallies> = [
    ForgedTallies {
      leaf: 0,
      counts: [3, 1],
      bins: [(0.0, 1.0, [2, 0]), (2.0, 4.0, [1, 1])],
      skies: [[2, 0], [1, 0], [0, 1]],
    },
    ForgedTallies { leaf: 1 },
  ],
  after: List<Int> = [],
}

fn words(numbers: [Int]) -> List<u8> {
  numbers.flat_map(number => copy u64.wrap(number).le_bytes()[..])
}

fn name_bytes(name: Str) -> List<u8> { words([name.size]) + name.bytes }

fn list_bytes(names: [Text]) -> List<u8> {
  words([names.size]) + names.flat_map(name => name_bytes(name))
}

pub fn Forgery.bytes(self) -> List<u8> {
  var body = words([@fields.size])
  for (name, categories) in @fields { body += name_bytes(name) + list_bytes(categories) }
  body += list_bytes(@labels)
  body += words([bits(@doubt), bits(@tie_limit), @check_every, @bins, @max_nodes, @max_tally_bytes])
  body += words([@examples, @correct, @retired, @next_review, @stated_nodes else @nodes.size])
  for node in @nodes { body += words(node) }
  for one in @leaves {
    body += words([one.since]) + words(one.votes) + words([one.tallied, one.hash, one.lead])
  }

  body += words([@weight]) + @tallies.flat_map(one => one.bytes()) + words(@after)
  resealed(concat(["HoefTree", words([@format, body.size + 28]), body, "...."]))
}

// Puts a save's check for damage right.
pub fn resealed(take save: List<u8>) -> List<u8> {
  save.store_le32(save.size - 4, crc.crc32(0, save[..save.size - 4]))
  save
}
