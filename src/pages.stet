// The terms that scripts, the kernel and its tables share.

// A job's position in its script.
pub type JobId = Size

// A page's number in its job's own address space. Jobs share no pages.
pub type Page = u32
pub type PageCount = Int where 0 <= it <= 1 << 32

// Simulated time. One reference takes one tick.
pub type Ticks = Int where it >= 0

pub type Positive = Int where it >= 1

pub type Access = read | write
pub data Reference { page: Page, access: Access }
