// The wind that the crew type for the next card, which is blanked once it's too old to issue one.
// A card that's already open has a different rule, in old_wind_warning.stet.
import tab
import ../../share/ladders { Wind }
import ./layout { Field }

const expires_after = 10m

// It takes both clocks to tell a reading's age. The monotonic one may stop while a phone sleeps,
// and the other can be set back.
data Typed { at: Moment, monotonic: MonotonicTime }

// `wind` is also none while what's typed doesn't fit, and such text expires too.
pub type Reading { pub readonly wind: Wind? = none, typed: Typed? = none, expired_count: Int = 0 }

pub fn Reading.blank() -> Reading { Reading {} }

// This is none if nothing is typed.
pub fn Reading.time_left(self) -> Duration? {
  typed = try @typed
  expires_after - max(Clock.now() - typed.at, Clock.monotonic() - typed.monotonic)
}

pub fn Reading.is_due_to_expire(self) -> Bool { @time_left() is some(time) and time <= 0s }

pub fn Reading.expire(edit self) { self = Reading { expired_count: @expired_count + 1 } }

// Whether it has been blanked, and nothing has been typed since.
pub fn Reading.has_expired(self) -> Bool { @expired_count > 0 and @typed is none }

pub view WindField(edit reading: Reading) {
  task expire_when_due {
    restart on @reading.typed, tab.visible

    loop {
      if @reading.is_due_to_expire() { @reading.expire() }
      await sleep(1s)
    }
  }

  // An old reading mustn't come back, so this is never stored. The key blanks even text that isn't
  // a number.
  <Field
    key={@reading.expired_count}
    label="Wind now, m/s"
    inputmode="decimal"
    autocomplete="off"
    data-never-store=""
    value={edit @reading.wind}
    on.input={@reading.typed = Typed { at: Clock.now(), monotonic: Clock.monotonic() }}
    required
  />
}
