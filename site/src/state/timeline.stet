// The clock of an animation, whose progress runs from 0 to 1.

pub type Timeline { milliseconds: F64, last_frame: F64?, pub readonly progress: F64 }

// For someone who has asked for less motion, it's over at the first frame.
pub fn Timeline.new(length: Duration) -> Timeline {
  is_still = Window.matches_media("(prefers-reduced-motion: reduce)")
  Timeline {
    milliseconds: F64(length.ms()),
    last_frame: none,
    progress: if is_still { 1.0 } else { 0.0 },
  }
}

// Waits for the next frame, and returns false once the animation is over.
pub fn Timeline.advance(edit self) -> Bool {
  now = await Window.next_frame()
  @progress = min(1.0, @progress + (now - (@last_frame else now)) / @milliseconds)
  @last_frame = now
  @progress < 1.0
}
