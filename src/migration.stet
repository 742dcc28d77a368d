// The migration that's being planned, and the arithmetic of copying its pages.

pub const max_throttle = 99

// The percent of vCPU time that's withheld.
pub type Throttle = Int where 0 <= it <= max_throttle, "has to be from 0 to 99"

pub type Pages = Int where it >= 0
pub type Positive = Int where it >= 1, "has to be at least 1"
pub type Step = Int where it >= 0, "can't be negative"
pub type TimeLimit = Duration where it >= 0s, "can't be negative"

// How fast memory is dirtied, in bits per second like the link, so that the two compare exactly.
pub type DirtyRate = Int where it >= 0

pub const bits_per_byte = 8
pub const bits_per_megabit = 1e6
const micros_per_second = 1_000_000

pub data Migration {
  pages: Positive,
  page_bytes: Positive,
  bandwidth: Positive,  // bits per second
  downtime: TimeLimit,
  max_step: Step,  // percentage points
  max_rounds: Positive,
  cap: Throttle = max_throttle,  // the highest throttle that a plan may use
  deadline: TimeLimit? = none,   // the longest total time, with the pause
}

pub fn Migration.with_cap(self, cap: Throttle) -> Migration { Migration { ..self, cap } }

// Returns the bandwidth in the samples' unit.
pub fn Migration.megabits(self) -> F64 { F64(@bandwidth) / bits_per_megabit }

// Sending the pages takes no longer than the budget. Both sides are multiplied by the bandwidth.
pub spec fn Migration.fits_budget(self, pages: Int) -> Bool {
  pages * @page_bytes * 8 * 1_000_000 <= @downtime.micros() * @bandwidth
}

pub spec fn Migration.is_over_twice_budget(self, pages: Int) -> Bool {
  pages * @page_bytes * 8 * 1_000_000 > 2 * @downtime.micros() * @bandwidth
}

pub spec fn Migration.left_after(self, sent: Int, rate: Int) -> Int {
  min((sent * rate).ceil_div(@bandwidth), @pages)
}

// Returns the pages that are dirtied while `sent` pages cross the link. A page that's partly dirty
// has to be sent again, and no more can be dirty than the machine has.
pub fn Migration.pages_dirtied(self, sent: Pages, rate: DirtyRate) -> Pages {
  claim result == @left_after(sent, rate)

  dirtied = (i128(sent) * rate + @bandwidth - 1) / @bandwidth
  Int(min(dirtied, i128(@pages)))
}

pub spec fn Migration.sending_micros(self, pages: Int) -> Int {
  (pages * @page_bytes * 8 * 1_000_000).ceil_div(@bandwidth)
}

// Returns how long the pages take to cross the link, rounded up to a whole microsecond.
pub fn Migration.micros_to_send(self, pages: i128) -> i128 {
  require pages >= 0
  claim result == @sending_micros(pages)
  claim (result <= @downtime.micros()) == @fits_budget(pages)

  @micros_to_send_hundredths(pages * 100)
}

pub spec fn Migration.hundredths_micros(self, hundredths: Int) -> Int {
  (hundredths * @page_bytes * 8 * 1_000_000).ceil_div(100 * @bandwidth)
}

// Returns how long these hundredths of a page take, rounded up in the same way.
pub fn Migration.micros_to_send_hundredths(self, hundredths: i128) -> i128 {
  require hundredths >= 0
  claim result == @hundredths_micros(hundredths)

  bits = hundredths * @page_bytes * bits_per_byte
  (bits * (micros_per_second / 100) + @bandwidth - 1) / @bandwidth
}

// Returns the most pages that can be sent within the downtime budget.
pub fn Migration.pages_in_budget(self) -> i128 {
  claim every pages: Int { (pages <= result) == @fits_budget(pages) }

  @pages_sent_in(@downtime)
}

fn Migration.pages_sent_in(self, time: TimeLimit) -> i128 {
  claim every pages: Int {
    (pages <= result) == (pages * @page_bytes * 8 * 1_000_000 <= time.micros() * @bandwidth)
  }

  bits = i128(time.micros()) * @bandwidth / micros_per_second
  bits / (i128(@page_bytes) * bits_per_byte)
}

// Sending the pages takes no longer than the deadline, if there is one.
pub spec fn Migration.meets_deadline(self, pages: Int) -> Bool {
  deadline = @deadline else return true
  pages * @page_bytes * 8 * 1_000_000 <= deadline.micros() * @bandwidth
}

pub fn Migration.is_in_time(self, pages: i128) -> Bool {
  claim never panics
  claim result == @meets_deadline(pages)

  deadline = @deadline else return true
  pages <= @pages_sent_in(deadline)
}
