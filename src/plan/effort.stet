// A limit on a search's work. It counts steps and not time, so a sheet always gets the same plan.

pub data CutShort {}

// A step is about as much work as looking at one item of a list.
pub data Effort { steps_left: Int }

pub const unlimited = Effort { steps_left: Int.max_value() }

pub fn Effort.spend(edit self, steps: Size) {
  if steps > @steps_left { fail CutShort {} }
  @steps_left -= steps
}

// Does each of `count` jobs with an equal share of the effort that's left, so the longest should be
// last. Returns whether they all finished.
pub fn Effort.share_out(self, count: Size, work: fn(Size, edit Effort) fails CutShort) -> Bool {
  var steps_left = @steps_left, is_finished = true
  for job in 0..count {
    var share = Effort { steps_left: steps_left / (count - job) }
    steps_left -= share.steps_left
    work(job, edit share) catch _ { is_finished = false }
    steps_left += share.steps_left
  }

  is_finished
}

test "a job that's cut short doesn't stop the next, and what one leaves goes to the rest" {
  (steps, finished) = each(([1, 4, 4], "012"), ([4, 4, 5], "12"), ([3, 3, 4], "01"))
  var done = ""
  is_finished = Effort { steps_left: 9 }.share_out(3, (job, edit share) => {
    share.spend(steps[job])
    done.add("{job}")
  })

  expect done == finished and is_finished == (done.size == 3)
}
