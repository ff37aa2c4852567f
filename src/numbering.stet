// Renumbers a job's pages from 0 as it first uses them, so that its tables can be plain lists that
// grow with what it touches, however high or far apart the script's pages are.
import ./pages { Page }

// Pages are renumbered a block at a time, so a sweep seldom has to look one up.
const block_size = 64

// Like a TLB, `recent` remembers a few lookups, each in the slot that its block's low bits choose.
const recent_slots = 16

// A block's new number is its position in the map.
pub type Numbering {
  blocks: Map<u32, ()> = Map(),
  recent: [Renumbered?; recent_slots] = [none; recent_slots],
}
  claim every slot in @recent {
    if slot is some(known) { @blocks.position(known.block) == Int(known.position) }
  }

type Renumbered { block: u32, position: u32 }

spec fn Numbering.number_of(self, page: Page) -> Int? {
  position = try @blocks.position(page / block_size)
  position * block_size + page % block_size
}

pub fn Numbering.new() -> Numbering { Numbering {} }

pub fn Numbering.renumber(edit self, page: Page) -> Page {
  // A page keeps its number, and no other page has it.
  claim @number_of(page) == Int(result)
  claim every other: Page {
    if (old self).number_of(other) is some(number) { @number_of(other) == number }
  }

  claim every other: Page { other == page or @number_of(other) != Int(result) }

  @position_of(page / block_size) * block_size + page % block_size
}

fn Numbering.position_of(edit self, block: u32) -> u32 {
  slot = block % recent_slots
  if @recent[slot] is some(known) and known.block == block { return known.position }
  position = u32(@blocks.position_or_insert(block, ()))
  @recent[slot] = Renumbered { block, position }
  position
}
