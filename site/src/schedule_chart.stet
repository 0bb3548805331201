// Charts each turbine's power over a schedule's time, against its rough levels.
import ../../share/steps { Step }
import ../../src/schedule_plans { Track }
import ./spans { spans, stretches }

pub view PowerChart(tracks: [Track], steps: [Step]) {
  if tracks.is_empty() { return }
  <article class="card chart">
    <header>
      <h2>"Power over time"</h2>
      <p class="counts muted">"In hours and minutes from the start"</p>
    </header>
    for track in tracks { <TrackChart track={track} steps={steps}/> }
  </article>
}

view TrackChart(track: Track, steps: [Step]) {
  live rough = track.rough.map(power => Int(power))
  live minutes = steps.sum(step => step.minutes)

  <div class="track">
    <header>
      <h3>{track.turbine}</h3>
      <p class="muted">
        if @rough.is_empty() { "No rough levels" } else { "Rough at {spans(@rough).join(", ")} kW" }
      </p>
    </header>
    <div class="frame" role="img" aria-label="{track.turbine}'s power at each step">
      <div class="powers"><span>"{track.highest} kW"</span><span>"0"</span></div>
      <div class="plot">
        // A level is a kilowatt tall, with its power in the middle.
        for (first, last) in stretches(@rough) key first {
          <span
            class="band"
            style.bottom="{100.0 * (F64(first) - 0.5) / F64(track.highest)}%"
            style.height="{percent(last - first + 1, track.highest)}%"
          ></span>
        }
        <svg viewBox="0 0 {@minutes} {track.highest}" preserveAspectRatio="none">
          <polyline points={corners(track.powers, steps)}/>
        </svg>
      </div>
      <div class="times">
        for tick in time_ticks(@minutes) {
          <span style.left="{percent(tick, @minutes)}%">{elapsed(tick)}</span>
        }
      </div>
    </div>
  </div>
}

fn percent(part: Int, whole: Int) -> F64 { 100.0 * F64(part) / F64(whole) }

// The line's corners in minutes and kilowatts, from a stop to a stop.
fn corners(powers: [Int], steps: [Step]) -> Text {
  var points = "0,0", minute = 0
  for i, step in steps {
    points.add(" {minute},{powers[i]} {minute + step.minutes},{powers[i]}")
    minute += step.minutes
  }

  "{points} {minute},0"
}

// Few enough for a phone, at round numbers of minutes, hours or days.
fn time_ticks(minutes: Int) -> List<Int> {
  apart = [1, 2, 5, 10, 15, 30, 60, 120, 240, 360, 720].first_where(it => minutes <= 4 * it)
    else (1_440 * minutes.ceil_div(4 * 1_440))
  List.filled_by(minutes / apart + 1, i => i * apart)
}

pub fn elapsed(minutes: Int) -> Text { "{minutes / 60}:{(minutes % 60).zero_pad(2)}" }

expect time_ticks(1) == [0, 1]
expect time_ticks(135).map(it => elapsed(it)) == ["0:00", "1:00", "2:00"]
expect time_ticks(96 * 1_440).map(it => it / 1_440) == [0, 24, 48, 72, 96]
