// The device's clock, and how long ago something happened by it.
import locale
import widgets/relative_time { RelativeTime }

pub var now = Clock.now()

task keep_time {
  loop {
    await sleep(10s)
    @now = Clock.now()
  }
}

// For the first minute RelativeTime says "now", which doesn't read well after "Moved".
pub view TimeAgo(at: Moment) {
  if @now < at + 1m {
    <time datetime="{at}" title={locale.date_time(at)}>"just now"</time>
  } else {
    <RelativeTime at={at} is_past={true}/>
  }
}
