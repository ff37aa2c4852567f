// One job's page table: a byte of flags for each page, as an MMU would keep them.
import ./pages { Access, Page, Reference }

// The entry of a page that has never been loaded is 0, and that of one that lost its frame is
// `paged_out`.
const present: u8 = 1
const used: u8 = 2
const dirty: u8 = 4
const paged_out: u8 = 8

fn is_present(entry: u8) -> Bool { (entry & present) != 0 }

table flags_for(access: Access) -> u8 {
  :read  => used
  :write => (used | dirty)
}

// The list grows as pages are loaded.
pub type PageTable { entries: List<u8> }
  claim every entry in @entries { is_present(entry) or entry == 0 or entry == paged_out }
  // Only a load adds to the pages that have been loaded, and an eviction takes none away.
  claim every method except [map_in] {
    @pages_ever_loaded() == (old self).pages_ever_loaded()
      and every page: Page { @was_loaded(page) == (old self).was_loaded(page) }
  }

pub spec fn PageTable.resident_pages(self) -> Int { @entries.count(entry => is_present(entry)) }

pub spec fn PageTable.is_resident(self, page: Page) -> Bool {
  page < @entries.size and is_present(@entries[page])
}

spec fn PageTable.was_loaded(self, page: Page) -> Bool {
  page < @entries.size and @entries[page] != 0
}

pub fn PageTable.new() -> PageTable {
  claim result.resident_pages() == 0 and result.pages_ever_loaded() == 0

  PageTable { entries: [] }
}

// How many different pages have been loaded, whether or not they're still resident.
pub fn PageTable.pages_ever_loaded(self) -> Int { @entries.count(entry => entry != 0) }

// Makes a reference, or returns false if that's a page fault.
pub fn PageTable.touch(edit self, reference: Reference) -> Bool {
  claim @resident_pages() == (old self).resident_pages()
  claim every page: Page { @is_resident(page) == (old self).is_resident(page) }
  claim result == @is_resident(reference.page)

  entry = @entries.get(reference.page) else return false
  if not is_present(entry) { return false }
  @entries[reference.page] = entry | flags_for(reference.access)
  true
}

// Makes a page resident, and completes the reference that faulted on it.
pub fn PageTable.map_in(edit self, reference: Reference) {
  claim @resident_pages() == (old self).resident_pages() + 1
  claim not (old self).is_resident(reference.page)
  claim every page: Page {
    @is_resident(page) == (page == reference.page or (old self).is_resident(page))
  }

  // A page is counted the first time that it's loaded, and never again.
  claim @pages_ever_loaded()
    == (old self).pages_ever_loaded() + Int(not (old self).was_loaded(reference.page))
  claim every page: Page {
    @was_loaded(page) == (page == reference.page or (old self).was_loaded(page))
  }

  @entries.grow_to(Int(reference.page) + 1, 0)
  if is_present(@entries[reference.page]) { panic("only a page that faulted is loaded") }
  @entries[reference.page] = present | flags_for(reference.access)
}

// Returns whether the page had been written to.
pub fn PageTable.map_out(edit self, page: Page) -> Bool {
  claim @resident_pages() == (old self).resident_pages() - 1
  claim every other: Page {
    @is_resident(other) == (other != page and (old self).is_resident(other))
  }

  entry = @entries[page]
  if not is_present(entry) { panic("a page that has a frame is resident") }
  @entries[page] = paged_out
  (entry & dirty) != 0
}

// Returns whether the page had been used since the last call.
pub fn PageTable.clear_used(edit self, page: Page) -> Bool {
  claim @resident_pages() == (old self).resident_pages()
  claim every other: Page { @is_resident(other) == (old self).is_resident(other) }

  entry = @entries[page]
  if (entry & used) == 0 { return false }
  @entries[page] = entry & ~used
  true
}
