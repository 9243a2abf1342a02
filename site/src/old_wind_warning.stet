// Cards don't expire, but an open one has a warning once its wind reading is old.
import icons { Icon }
import ../../share/ladders { wind_text }
import ../../src/cards { Sheet }

const warn_after = 30m

pub view OldWindWarning(card: Sheet) {
  var now = Clock.now()

  task tick {
    loop {
      await sleep(30s)
      @now = Clock.now()
    }
  }

  if @now - card.wind_read_at >= warn_after {
    <div class="alert warning" role="status">
      <Icon name={icons.wind}/>
      <p>
        "This card's wind reading is old. Scrub it if the wind is now over {wind_text(card.max_wind)}."
      </p>
    </div>
  }
}
