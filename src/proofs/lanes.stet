// The proof that counting a light's levels gives the plain version's counts.
part of lanes

spec fn passes(levels: LevelRow, need: Int, live: Int) -> Int {
  require 0 <= live <= width

  levels[..live].count(level => level >= need)
}

spec fn are_counted(
  after: [[u32; width]],
  before: [[u32; width]],
  done: Int,
  levels: [LevelRow],
  needs: [LevelRow],
  live: LaneCount,
) -> Bool {
  after.size == before.size
    and after.size == levels.size * needs.size
    and every at in 0..after.size {
      every k in 0..width {
        after[at][k]
          == before[at][k]
            + if at < done {
              passes(levels[at / needs.size], needs[at % needs.size][k], live)
            } else {
              0
            }
      }
    }
}

spec fn Run.has_counted(
  self,
  before: Run,
  levels: [LevelRow],
  needs: [LevelRow],
  live: LaneCount,
) -> Bool {
  are_counted(@qualified, before.qualified, @qualified.size, levels, needs, live)
    and @level_sum == before.level_sum + range_list(0, live).sum(k => levels.sum(row => row[k]))
}

proof fn levels_are_plain(
  before: Run,
  after: Run,
  light: Light,
  levels: [LevelRow],
  earlier: [LevelRow],
  needs: [LevelRow],
  chain: Chain,
  block: Block,
  repair: Int,
) {
  require levels.size == earlier.size, earlier.size == chain.channel_count
  require light.is_at(chain.stages.size, chain, block, repair),
    light.has_levels(levels, earlier, earlier.size)
  require after.has_counted(before, levels, needs, block.live)

  claim after.has_added(before, earlier, needs, chain, block, repair)

  prove every lane in 0..width {
    every channel in 0..levels.size {
      levels[channel][lane] == plain_level(chain, block, repair, earlier, channel, lane)
    }
  }

  prove every lane in 0..width {
    levels.sum(row => row[lane]) == range_list(0, earlier.size)
      .sum(channel => plain_level(chain, block, repair, earlier, channel, lane))
  }

  prove every channel in 0..levels.size {
    every need: i32 {
      passes(levels[channel], need, block.live) == range_list(0, block.live)
        .count(lane => plain_level(chain, block, repair, earlier, channel, lane) >= need)
    }
  }
}
