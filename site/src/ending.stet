// The waits that end a fair. They begin when its last count is over, and go in this order.

pub type Phase =
  // If the Constable has stopped the raffle, the wheel stays in view while he says why.
  | objection
  // The newsletter has just come out, and its buttons may be where the big button was.
  | fresh_news
  // Nothing is being waited for. A reload or a switch goes straight to this.
  | settled

pub var phase = Phase.settled

pub action begin(is_stopped: Bool) {
  restart if running

  if is_stopped {
    @phase = :objection
    await sleep(2s)
  }

  @phase = :fresh_news
  await sleep(1s)
  @phase = :settled
}

// His words go with the wheel that they were about, but the newsletter's first second runs on.
pub fn drop_objection() {
  if @phase != :objection { return }
  begin.stop()
  @phase = :settled
}

// Whether this may be one press too many, meant for the big button. A key's click has no count.
pub fn is_stray(click_count: Int) -> Bool { @phase == :fresh_news and click_count > 0 }
