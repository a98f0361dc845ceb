// Saves that the first version wrote. Every later one has to go on reading them, so never replace
// these. Their budget is just enough for two leaves, so they also show if a leaf's charge changes.

import codec
import hoeffding { Options, Tree }

import ./helpers/streams { printed_rules, sail_in_fog_until, sail_until, sailing }

const full = """
  SG9lZlRyZWUBAAAAAAAAAIwEAAAAAAAAAgAAAAAAAAAEAAAAAAAAAHdpbmQAAAAAAAAAAAMAAAAAAAAAc2t5AgAAAAAAAAAF
  AAAAAAAAAGNsZWFyBAAAAAAAAAByYWluAgAAAAAAAAAEAAAAAAAAAHNhaWwEAAAAAAAAAHN0YXlIr7ya8td6PpqZmZmZmak/
  yAAAAAAAAAADAAAAAAAAABAnAAAAAAAAGAYAAAAAAAAQJwAAAAAAAJweAAAAAAAA4BUAAAAAAABWKQAAAAAAAAsAAAAAAAAA
  AgAAAAAAAAAAAAAAAAAAAAEAAAAAAAAAAQAAAAAAAAACAAAAAAAAAAEAAAAAAAAAAAAAAABAQ0AAAAAAAAAAAAMAAAAAAAAA
  BAAAAAAAAAAAAAAAAAAAAAEAAAAAAAAAAQAAAAAAAAAAAAAAAIA8QAAAAAAAAAAABQAAAAAAAAAGAAAAAAAAAAAAAAAAAAAA
  AgAAAAAAAAABAAAAAAAAAAAAAAAAgDhAAAAAAAAAAAAHAAAAAAAAAAgAAAAAAAAAAAAAAAAAAAADAAAAAAAAAAAAAAAAAAAA
  AAAAAAAAAAABAAAAAAAAAAAAAAAAgDlAAAAAAAAAAAAJAAAAAAAAAAoAAAAAAAAAAAAAAAAAAAAEAAAAAAAAAAAAAAAAAAAA
  BQAAAAAAAADiFwAAAAAAACsGAAAAAAAAAAAAAAAAAAB+BQAAAAAAAFoeaJFaHm68AAAAAAAAAAAAAAAAAAAAAAAAAAAAAAAA
  Bg0AAAAAAACYCAAAAAAAAHBelAtlovJRAAAAAAAAAABIDQAAAAAAAAAAAAAAAAAA1wAAAAAAAACIAAAAAAAAADm8fSs5PDrD
  AAAAAAAAAACnFgAAAAAAAAAAAAAAAAAArQIAAAAAAAB3AgAAAAAAAOIthtfirVPjAQAAAAAAAACGGQAAAAAAADkAAAAAAAAA
  AAAAAAAAAAAHAAAAAAAAAOgx3PHoMe3LBwAAAAAAAACGGQAAAAAAAAAAAAAAAAAAqgAAAAAAAAAUAAAAAAAAAAk70e8JOzt8
  AAAAAAAAAAABAAAAAAAAAAAAAAAAAAAAbiUAAAAAAACYAAAAAAAAAKYAAAAAAAAAAAAAAAAAAAADAAAAAAAAAAAAAAAAAAAA
  AAAAAAAAJEAAAAAAAAAmQAAAAAAAADNAAAAAAAAANEAAAAAAAAA4QEkAAAAAAAAAAAAAAAAAAAA8AAAAAAAAAAAAAAAAAAAA
  IQAAAAAAAAAAAAAAAAAAAKYAAAAAAAAAAAAAAAAAAAAAAAAAAAAAAAAAAAAAAAAAAQAAAAAAAABIDQAAAAAAAJgAAAAAAAAA
  AAAAAAAAAACYCAAAAAAAAAMAAAAAAAAAAAAAAAAAAAAAAAAAAAAUQAAAAAAAABhAAAAAAAAAKkAAAAAAAAAsQAAAAAAAAERA
  AAAAAAAAAABCAQAAAAAAAAAAAAAAAAAArQEAAAAAAAAAAAAAAAAAAKkFAAAAAAAAAAAAAAAAAAAAAAAAAAAAAAAAAAAAAAAA
  mAgAAAAAAAC/C/6Y
  """

const light = """
  SG9lZlRyZWUBAAAAAAAAACwDAAAAAAAAAgAAAAAAAAAEAAAAAAAAAHdpbmQAAAAAAAAAAAMAAAAAAAAAc2t5AgAAAAAAAAAF
  AAAAAAAAAGNsZWFyBAAAAAAAAAByYWluAgAAAAAAAAAEAAAAAAAAAHNhaWwEAAAAAAAAAHN0YXlIr7ya8td6PpqZmZmZmak/
  yAAAAAAAAAADAAAAAAAAABAnAAAAAAAAGAYAAAAAAAAQJwAAAAAAAJweAAAAAAAA4BUAAAAAAABWKQAAAAAAAAsAAAAAAAAA
  AgAAAAAAAAAAAAAAAAAAAAEAAAAAAAAAAQAAAAAAAAACAAAAAAAAAAEAAAAAAAAAAAAAAABAQ0AAAAAAAAAAAAMAAAAAAAAA
  BAAAAAAAAAAAAAAAAAAAAAEAAAAAAAAAAQAAAAAAAAAAAAAAAIA8QAAAAAAAAAAABQAAAAAAAAAGAAAAAAAAAAAAAAAAAAAA
  AgAAAAAAAAABAAAAAAAAAAAAAAAAgDhAAAAAAAAAAAAHAAAAAAAAAAgAAAAAAAAAAAAAAAAAAAADAAAAAAAAAAAAAAAAAAAA
  AAAAAAAAAAABAAAAAAAAAAAAAAAAgDlAAAAAAAAAAAAJAAAAAAAAAAoAAAAAAAAAAAAAAAAAAAAEAAAAAAAAAAAAAAAAAAAA
  BQAAAAAAAADiFwAAAAAAACsGAAAAAAAAAAAAAAAAAAB+BQAAAAAAAFoeaJFaHm68AAAAAAAAAAAAAAAAAAAAAAAAAAAAAAAA
  Bg0AAAAAAACYCAAAAAAAAHBelAtlovJRAAAAAAAAAABIDQAAAAAAAAAAAAAAAAAA1wAAAAAAAACIAAAAAAAAADm8fSs5PDrD
  AAAAAAAAAACnFgAAAAAAAAAAAAAAAAAArQIAAAAAAAB3AgAAAAAAAOIthtfirVPjAQAAAAAAAACGGQAAAAAAADkAAAAAAAAA
  AAAAAAAAAAAHAAAAAAAAAOgx3PHoMe3LBwAAAAAAAACGGQAAAAAAAAAAAAAAAAAAqgAAAAAAAAAUAAAAAAAAAAk70e8JOzt8
  AAAAAAAAAAAAAAAAAAAAAJqUZnY=
  """

fn decoded(text: Str) -> List<u8> {
  codec.from_base64(text.replace("\n", "")) else panic("a save is written here in base64")
}

// The calls that made them.
fn original() -> Tree {
  var tree = sailing(Options { bins: 3, max_tally_bytes: 1560 })
  sail_until(edit tree, 10_000)
  tree
}

test "the first version's saves still restore" {
  tree = Tree.restore(decoded(each(full, light)))
  expect tree.node_count() == 11 and tree.active_leaves() == 2 and tree.correct == 7836
  expect printed_rules(tree) == [
    "if sky is clear and wind <= 24.5 then sail (1,579 of 1,579)",
    "if sky is clear and 24.5 < wind <= 25.5 then sail (57 of 57)",
    "if sky is clear and 25.5 < wind <= 28.5 then stay (170 of 170)",
    "if sky is clear and 28.5 < wind <= 38.5 then stay (685 of 685)",
    "if sky is clear and wind > 38.5 then stay (215 of 215)",
    "if sky is rain then stay (3,334 of 3,334)",
  ]
}

test "the first version's full save goes on as the tree that it was made from" {
  var restored = Tree.restore(decoded(full)), unsaved = original()
  sail_until(edit restored, 20_000)
  sail_until(edit unsaved, 20_000)
  expect restored.save() == unsaved.save()
}

test "the first version's saves can be given a category, which leaves room for one leaf" {
  var restored = Tree.restore(decoded(full)), unsaved = original()
  restored.add_category("sky", "fog")
  unsaved.add_category("sky", "fog")
  expect restored.active_leaves() == 1
  sail_in_fog_until(edit restored, 20_000)
  sail_in_fog_until(edit unsaved, 20_000)
  expect restored.save() == unsaved.save()

  var predictor = Tree.restore(decoded(light))
  predictor.add_category("sky", "fog")
  expect printed_rules(predictor).last() == "if sky is not clear then stay (3,334 of 3,334)"
}

test "the same calls give the same bytes, on whatever machine this runs" {
  expect original().save() == decoded(full) and original().save_light() == decoded(light)
}
