// The setup that the tests of the estimates and of the repair bounds share.
import ./blocks { Block }
import ./chain { Chain }
import ./estimate { Estimate }
import ./history { Sample }
import ./model { Model }
import ./rows { LaneCount, width }
import ./samples { chain_of }

// A cable's first block of histories, and its model's estimate of them.
pub data Trial { built: Chain, tables: Model, block: Block, estimate: Estimate }

// Returns none for a cable that has no model.
pub fn trial_of(source: Str, seed: Int, histories: LaneCount = width) -> Trial? {
  built = chain_of(source)
  tables = try model.of(built)
  block = Block.draw(built, Sample { seed, size: histories }, 0)
  var estimate = Estimate(tables)
  estimate.follow(tables, block)
  Trial { built, tables, block, estimate }
}
