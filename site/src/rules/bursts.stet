// The count of bursts. A tent bursts when it's wound up at one step, and loose at the next.
import ./strain { Hold }
import ./weather { Gust, blowing }

pub type Burst = in_gust | in_still_air

pub type Bursts {
  pub readonly count: Int = 0,
  // The burst that there's been since a clamp last went on.
  pub readonly last: Burst? = none,
  hold_before: Hold = :loose,
}

pub fn Bursts.new() -> Bursts { Bursts {} }

// This has to be called after every step.
pub fn Bursts.watch(edit self, hold: Hold, forecast: Gust?) {
  if @hold_before == :wound_up and hold == :loose {
    @count += 1
    @last = if blowing(forecast) is none { :in_still_air } else { :in_gust }
  }

  @hold_before = hold
}

pub fn Bursts.forget_last(edit self) { @last = none }

test "only going straight from wound up to loose is a burst, and it's counted once" {
  var bursts = Bursts()
  for hold in [Hold.slack, :loose, :wound_up, :slack, :loose] { bursts.watch(hold, none) }
  expect bursts.count == 0 and bursts.last is none
  for hold in [Hold.wound_up, :loose, :loose] { bursts.watch(hold, none) }
  expect bursts.count == 1 and bursts.last == :in_still_air
}
