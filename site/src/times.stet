// The device's clock, and how long ago something happened by it.
import locale

pub var now = Clock.now()

// A screen that's left open has to catch up within a minute.
task keep_time {
  loop {
    await sleep(30s)
    @now = Clock.now()
  }
}

// widgets/relative_time says "now" for the first minute, which doesn't read well after "Moved".
pub view TimeAgo(at: Moment) {
  <time datetime="{at}" title={locale.date_time(at)}>
    if @now < at + 1m { "just now" } else { "{locale.relative_time(at, @now)}" }
  </time>
}
