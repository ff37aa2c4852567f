// The machine's frames, shared by all jobs and replaced by one global clock.
//
// The clock doesn't care whose page it takes, which is how jobs come to steal one another's memory.
import ./page_table { PageTable }
import ./pages { JobId, Page, Positive, Reference }

type FrameId = Size

// What a frame holds. `slot` is the frame's position in its job's `frames`.
type Tenant { job: JobId, page: Page, slot: u32 }

// A job lists its frames so that parking it needn't search the whole memory.
type AddressSpace { page_table: PageTable, frames: List<FrameId> = [] }

pub type Memory {
  pub readonly size: Positive,
  spaces: List<AddressSpace>,
  // This grows as frames are first used, so a large machine costs nothing until it's filled.
  tenants: List<Tenant> = [],
  released: List<FrameId> = [],
  hand: FrameId = 0,
}
  // Free frames and resident pages always add up to the machine's memory exactly.
  claim (@size - @tenants.size) + @released.size + resident_pages(@spaces) == @size
  claim @tenants.size <= @size
  claim every method { @size == old @size }
  // No frame is free twice, or both free and in use.
  claim every i, frame in @released {
    every j in 0..i { @released[j] != frame }
  }
  claim every frame in @released {
    frame < @tenants.size and not is_listed(@spaces, @tenants[frame], frame)
  }
  // No frame is lost.
  claim every frame, tenant in @tenants {
    @released.has(frame) or is_listed(@spaces, tenant, frame)
  }
  // A frame that's in use is listed once, by one job, and holds one of that job's resident pages.
  claim every job, space in @spaces { owns_frames(job, space, @tenants) }
  // Each resident page has a frame to itself.
  claim every space in @spaces { space.frames.size == space.page_table.resident_pages() }
  claim every space in @spaces { pages_differ(space.frames, @tenants) }

spec fn is_listed(spaces: [AddressSpace], tenant: Tenant, frame: FrameId) -> Bool {
  tenant.job < spaces.size and spaces[tenant.job].frames.get(tenant.slot) == frame
}

spec fn owns_frames(job: Int, space: AddressSpace, tenants: [Tenant]) -> Bool {
  every slot, frame in space.frames {
    frame < tenants.size
      and tenants[frame].job == job
      and tenants[frame].slot == slot
      and space.page_table.is_resident(tenants[frame].page)
  }
}

spec fn pages_differ(frames: [FrameId], tenants: [Tenant]) -> Bool {
  every i, frame in frames {
    every j in 0..i { tenants.get(frames[j])?.page != tenants.get(frame)?.page }
  }
}

pub spec fn Memory.frames_held(self, job: Int) -> Int {
  if 0 <= job < @spaces.size { @spaces[job].frames.size } else { 0 }
}

spec fn resident_pages(spaces: [AddressSpace]) -> Int {
  spaces.sum(space => space.page_table.resident_pages())
}

pub fn Memory.new(size: Positive, jobs: Size) -> Memory {
  claim result.size == size
  claim every job: JobId { result.frames_held(job) == 0 }

  Memory { size, spaces: List.filled_by(jobs, _ => AddressSpace { page_table: PageTable() }) }
}

// How many different pages of a job's have been loaded, including those that it has lost since.
pub fn Memory.pages_ever_loaded(self, job: JobId) -> Int {
  @spaces[job].page_table.pages_ever_loaded()
}

// Makes a reference, or returns false if that's a page fault.
pub fn Memory.touch(edit self, job: JobId, reference: Reference) -> Bool {
  claim every anyone: JobId { @frames_held(anyone) == (old self).frames_held(anyone) }

  @spaces[job].page_table.touch(reference)
}

// Gives a frame to a page that faulted. Returns whether a dirty page was evicted to make room.
pub fn Memory.load(edit self, job: JobId, reference: Reference) -> Bool {
  claim every other: JobId {
    other == job or @frames_held(other) <= (old self).frames_held(other)
  }

  is_full = @released.is_empty() and @tenants.size == @size
  evicted_dirty = is_full and @evict()

  edit space = @spaces[job]
  tenant = Tenant { job, page: reference.page, slot: u32(space.frames.size) }
  if @released.pop() is some(frame) {
    space.frames.push(frame)
    @tenants[frame] = tenant
  } else {
    space.frames.push(@tenants.size)
    @tenants.push(tenant)
  }

  space.page_table.map_in(reference)
  evicted_dirty
}

// Frees all of a job's frames, and returns how many of them held dirty pages.
pub fn Memory.release(edit self, job: JobId) -> Size {
  claim @frames_held(job) == 0
  claim every other: JobId {
    other == job or @frames_held(other) == (old self).frames_held(other)
  }

  var dirty_pages = 0
  while @spaces[job].frames.last() is some(frame) { dirty_pages += Int(@vacate(frame)) }

  dirty_pages
}

// Frees the next frame whose page hasn't been used since the hand last passed it, and returns
// whether that page was dirty.
fn Memory.evict(edit self) -> Bool {
  proved require @released.is_empty()
  claim not @released.is_empty()
  claim every job: JobId { @frames_held(job) <= (old self).frames_held(job) }

  loop {
    frame = @hand
    @hand = if frame + 1 == @tenants.size { 0 } else { frame + 1 }
    tenant = @tenants[frame]
    if not @spaces[tenant.job].page_table.clear_used(tenant.page) { return @vacate(frame) }
  }
}

// Frees a frame, and returns whether its page was dirty.
fn Memory.vacate(edit self, frame: FrameId) -> Bool {
  proved require frame < @tenants.size and is_listed(@spaces, @tenants[frame], frame)
  claim not @released.is_empty()
  claim every job: JobId {
    @frames_held(job) == (old self).frames_held(job) - Int(job == (old @tenants)[frame].job)
  }

  tenant = @tenants[frame]
  edit space = @spaces[tenant.job]
  space.frames.swap_remove(tenant.slot)
  if space.frames.get(tenant.slot) is some(moved) { @tenants[moved].slot = tenant.slot }
  @released.push(frame)
  space.page_table.map_out(tenant.page)
}
