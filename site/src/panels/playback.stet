// The shift's clock, and the buttons that stop it and speed it up.
import icons { Icon }
import ../figures { clock_time }
import ../session

pub view Playback() {
  <div class="row">
    <span class="clock" role="timer" aria-label="Time into the shift">
      {clock_time(session.shift.line.ticks())}
    </span>
    <button
      class="play"
      disabled={session.is_over}
      class.primary={not session.is_playing}
      on.click={session.play_or_pause()}
    >
      if session.is_playing {
        <Icon name={icons.pause}/>
        "Pause"
      } else {
        <Icon name={icons.play}/>
        "Play"
      }
    </button>
    <div class="segmented" role="group" aria-label="How fast time passes">
      for scale in [1, 4, 16] {
        <button aria-pressed={session.time_scale == scale} on.click={session.set_time_scale(scale)}>
          "{scale}×"
        </button>
      }
    </div>
  </div>
}
